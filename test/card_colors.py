#!/usr/bin/env python3
"""Checks the colors that Chromium gives the drawing's cards, in the light theme and the dark."""
from chromium import open_tab
from lab_server import day_text, new_lab, train, wait_for

STAGES = ["qualified", "qualified_soon", "training", "suspended", "founder"]  # standing.Stage

# A canvas turns any way of writing a color into its red, green, blue and opacity.
READ_CARDS = """{
  const pen = new OffscreenCanvas(1, 1).getContext("2d");
  const color = (element, property) => {
    pen.reset();
    pen.fillStyle = getComputedStyle(element)[property];
    pen.fillRect(0, 0, 1, 1);
    return [...pen.getImageData(0, 0, 1, 1).data];
  };
  [...document.querySelectorAll(".person")].map(card => {
    const [box, texts] = [card.querySelector(".box"), [...card.querySelectorAll("text")]];
    const colors = {fill: color(box, "fill"), edge: color(box, "stroke"), texts: texts.map(it => color(it, "fill"))};
    return {classes: [...card.classList], words: texts.map(it => it.textContent), colors};
  });
}"""


def luminance(color):
    assert color[3] == 255, "it isn't opaque"
    red, green, blue = (c / 12.92 if c <= 0.04045 else ((c + 0.055) / 1.055) ** 2.4 for c in (it / 255 for it in color[:3]))
    return 0.2126 * red + 0.7152 * green + 0.0722 * blue


def check_contrast(card, theme):
    for text in card["colors"]["texts"]:
        darker, lighter = sorted([luminance(text), luminance(card["colors"]["fill"])])
        contrast = (lighter + 0.05) / (darker + 0.05)
        assert contrast >= 4.5, (theme, card["classes"], round(contrast, 2))


def check_every_kind(tab, theme):
    """Gives a card with three lines each stage and fate in turn. A fate's colors don't depend on the stage."""
    tab.evaluate("""sample = document.querySelector(".person.suspended").cloneNode(true);
      document.querySelector(".person").before(sample)""")
    for fate in ["", "delayed", "undone"]:
        cards = []
        for stage in STAGES:
            tab.evaluate(f'sample.setAttribute("class", "person {stage} {fate}")')
            cards.append(tab.evaluate(READ_CARDS)[0])
        for card in cards:
            assert len(card["words"]) == 3
            check_contrast(card, theme)
            assert not fate or card["colors"] == cards[0]["colors"], (theme, card["classes"], "has colors of its own")
    tab.evaluate("sample.remove()")


with new_lab() as lab, open_tab() as tab:
    # Ann, the founder, did a refresher under Bo, and Cy then did one under her.
    ann, bo, cy = lab.invite_everyone(["Ann", "Bo", "Cy"])
    rig_id = lab.add_rig("Balance", 10, ann)
    for trainee in [bo, cy]:
        train(rig_id, trainee, ann, 2, 600)
    for person in [ann, cy]:
        lab.suspend(rig_id, person, day_text(10), {"refresher": 2})
    lab.suspend(rig_id, bo, day_text(20), "further_notice")
    refresher = train(rig_id, ann, bo, 15, 120)
    train(rig_id, cy, ann, 17, 120)

    site, (name, value) = f"http://127.0.0.1:{lab.port}", lab.head.cookie.split("=", 1)
    tab.send("Network.setCookie", url=site, name=name, value=value, secure=name.startswith("__"))
    tab.send("Page.navigate", url=f"{site}/entries/{refresher}")
    wait_for(lambda: tab.evaluate(READ_CARDS))

    for theme in ["light", "dark"]:
        tab.send("Emulation.setEmulatedMedia", features=[{"name": "prefers-color-scheme", "value": theme}])
        check_every_kind(tab, theme)
        founder, _, other = sorted(tab.evaluate(READ_CARDS), key=lambda card: card["words"])
        assert (founder["words"], other["words"]) == (["Ann", "Suspended for longer"], ["Cy", "Suspended for longer"]), (founder, other)
        check_contrast(founder, theme)
        assert founder["colors"] == other["colors"], (theme, founder, other)
