#!/usr/bin/env python3
"""Forced colors hide nothing of the game, in the dark scheme or the light one.

A page test's tab can't force its colors, so this drives Chromium itself, and reads its pixels.
"""
import json, sys
from chromium import open_tab, wait_until


def show(tab, occasion, family, presses, width, height=1500):
    """Opens a sitting that has these presses, with the film wound on and a heart on exposure 1."""
    kept = {"presses": [{"second": second, "gap": gap} for second, gap in presses],
            "is_wound_on": True, "had_hint": False, "favorite": 0}
    tab.call("Emulation.setDeviceMetricsOverride", width=width, height=height, deviceScaleFactor=2,
             mobile=False)
    tab.run(f"localStorage.setItem('sitting/{occasion}/{family}', '{json.dumps(kept)}')")
    query = f"?occasion={occasion}&family={family}"
    tab.run("window.is_old = true")
    tab.call("Page.navigate", url=f"{tab.origin}/{query}")
    wait_until(lambda: tab.run("!window.is_old && !!document.querySelector('.heart')"),
               lambda: f"{query} didn't open")


def force(tab, scheme):
    """With None, the colors are the ordinary ones. Nothing is animated, so pictures can be compared."""
    features = {"forced-colors": "active" if scheme else "none",
                "prefers-color-scheme": scheme or "light", "prefers-reduced-motion": "reduce"}
    tab.call("Emulation.setEmulatedMedia",
             features=[{"name": name, "value": value} for name, value in features.items()])


def pixels(tab, selector, inset=0, hiding=":not(*)"):
    """The colors on the screen in each match's box, less a share of it at each edge."""
    hide = f"document.querySelectorAll({json.dumps(hiding)}).forEach(it => it.style.opacity = '%s')"
    tab.run(hide % "0")
    png = tab.call("Page.captureScreenshot")["data"]
    tab.run(hide % "")
    boxes = tab.run(f"""(async () => {{
      const picture = await createImageBitmap(new Blob([Uint8Array.from(atob('{png}'), c => c.charCodeAt())]))
      const pen = new OffscreenCanvas(picture.width, picture.height).getContext('2d')
      pen.drawImage(picture, 0, 0)
      return [...document.querySelectorAll({json.dumps(selector)})]
        .map(it => it.getBoundingClientRect()).filter(box => box.width > 0 && box.right < innerWidth)
        .map(({{x, y, width, height}}) => [...pen.getImageData(
          ...[x + width * {inset}, y + height * {inset}, width * (1 - 2 * {inset}), height * (1 - 2 * {inset})]
            .map(length => Math.round(2 * length))).data])
    }})()""") or sys.exit(f"nothing matches {selector}")
    return [list(zip(box[0::4], box[1::4], box[2::4])) for box in boxes]


def contrast(colors):
    """WCAG's ratio between the lightest and the darkest."""
    linear = lambda part: part / 3294 if part <= 10 else ((part / 255 + 0.055) / 1.055) ** 2.4
    lights = [0.2126 * linear(r) + 0.7152 * linear(g) + 0.0722 * linear(b) for r, g, b in set(colors)]
    return (max(lights) + 0.05) / (min(lights) + 0.05)


def share_changed(one, other):
    return sum(max(abs(a - b) for a, b in zip(*pair)) > 8 for pair in zip(one, other)) / len(one)


def hatched_rows(tab):
    rows = pixels(tab, ".second", inset=0.4, hiding=".plot")
    return [second for second, colors in enumerate(rows) if contrast(colors) >= 1.5]


def covered_by_hearts(tab):
    """For each heart, the share of its button in which the picture can't be seen as it is."""
    return list(map(share_changed, pixels(tab, ".heart"), pixels(tab, ".heart", hiding=".heart")))


faults = []


def expect(is_right, fault):
    if not is_right:
        faults.append(fault)


def check_snow_day(tab):
    show(tab, "winter", 5, [(36, 7), (48, 7)], 1280)
    force(tab, None)
    ordinary = covered_by_hearts(tab)[0]
    for scheme in ["dark", "light"]:
        force(tab, scheme)
        expect(hatched_rows(tab) == [6, 7, 8, 9, 10], f"{scheme}: rows 6 to 10 aren't the foggy ones")
        faces = pixels(tab, ".bar.act-smile svg, .bar.act-laugh svg", inset=0.2)
        expect(min(map(contrast, faces)) >= 3, f"{scheme}: a smile's face can't be made out")
        expect(covered_by_hearts(tab)[0] <= ordinary + 0.01, f"{scheme}: the heart hides more")
        lit, unlit = pixels(tab, ".heart span", inset=0.2)
        expect(share_changed(lit, unlit) > 0.5, f"{scheme}: the two hearts look alike")


def check_camera(tab):
    """On a phone the camera lies over the chart, which mustn't show through its buttons."""
    show(tab, "winter", 5, [(36, 7)], 360, height=600)
    for scheme in ["dark", "light"]:
        force(tab, scheme)
        [seen], [alone] = pixels(tab, ".tools"), pixels(tab, ".tools", hiding=".board")
        expect(share_changed(seen, alone) == 0, f"{scheme}: the chart shows through the camera")


def measure(tab):
    """What a player can make out, as numbers that forced colors mustn't make worse."""
    # An icon needs a contrast of 3, or as much as it has in ordinary colors.
    icons = pixels(tab, "svg[viewBox='0 0 24 24']", inset=0.15)
    seen = {f"icon {at}": min(contrast(colors), 3) / 3 for at, colors in enumerate(icons)}
    for at, covered in enumerate(covered_by_hearts(tab)):
        seen[f"the picture under heart {at}"] = 1 - covered
    return seen


def check_screen(tab, occasion, family, pictures, width):
    show(tab, occasion, family, [(36 + 12 * at, 0) for at in range(pictures)], width)
    fog = tab.run("[...document.querySelectorAll('.second')].flatMap((it, at) => it.matches('.fog') ? [at] : [])")
    force(tab, None)
    ordinary = measure(tab)
    for scheme in ["dark", "light"]:
        force(tab, scheme)
        where = f"{occasion} {family} at {width}, {scheme}"
        forced = measure(tab)
        worse = [part for part in ordinary if forced[part] < ordinary[part] - 0.02]
        expect(not worse, f"{where}: it's harder to see {', '.join(worse)}")
        expect(not fog or hatched_rows(tab) == fog, f"{where}: the fog isn't in rows {fog}")


with open_tab() as tab:
    tab.open("?family=1")
    check_snow_day(tab)
    check_camera(tab)

    # Four pictures open the album.
    for screen in [("garden", 1, 1, 1280), ("wedding", 2, 3, 1280), ("winter", 5, 2, 360), ("beach", 42, 4, 800)]:
        check_screen(tab, *screen)

sys.exit("\n".join(faults) or None)
