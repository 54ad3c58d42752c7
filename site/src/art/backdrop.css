.dots { stroke-linecap: round }
