#!/usr/bin/env python3
"""Checks by pictures that high contrast, in light and in dark, hides nothing that matters."""
from chromium import open_tab

CHOICES = ["Not asked", "Well below", "Below the bar", "Meets the bar", "Well above"]


def changed_share(one, other):
    """The share of pixels that plainly differ, which leaves out how an edge was smoothed."""
    changes = [max(abs(a - b) for a, b in zip(*pair)) for pair in zip(one, other, strict=True)]
    return sum(change > 64 for change in changes) / len(changes)


def check_the_picked_rating(tab):
    tab.click("[data-candidate='Felix Brandt'] h3 button")
    tab.click(".toolbar > button")

    def pick(skill, choice):
        """Returns a picture of each of the skill's choices, once the focus has moved on."""
        tab.click(f"[aria-label='{skill}: {choice}']")
        tab.click("[data-form] h2")
        return [tab.picture(box) for box in tab.boxes(f".entry[aria-label='{skill}'] label")]

    # The note keeps its field open, so that the choices stay where they are.
    pick("Debugging", "Well below")
    tab.click("[aria-label='Note on Debugging']")
    tab.call("Input.insertText", text="Quick.")

    pictures = {choice: pick("Debugging", choice) for choice in CHOICES}
    for at, choice in enumerate(CHOICES):
        unpicked = [pictures[other][at] for other in CHOICES if other != choice]
        for it in unpicked:
            assert changed_share(it, pictures[choice][at]) > 0.25, f"{choice} isn't marked"
            assert changed_share(it, unpicked[0]) < 0.01, f"{choice} changes for another's pick"


# A shape is an element, or its ::before, that has a background and no text. This numbers one of
# each kind, and returns what they're called.
FIND_SHAPES = """(() => {
  const kinds = []
  for (const it of document.querySelectorAll("[data-shape]")) delete it.dataset.shape
  for (const it of document.querySelectorAll("main *:not(input, svg, svg *)")) {
    for (const part of ["", "::before"]) {
      const style = getComputedStyle(it, part)
      const is_bare = part ? style.content == '""' : it.textContent == ""
      const is_filled = style.backgroundImage != "none" || style.backgroundColor != "rgba(0, 0, 0, 0)"
      const kind = `${it.parentElement.dataset.tone ?? ""} ${it.localName} ${it.className}${part}`
      if (is_bare && is_filled && it.checkVisibility() && !kinds.includes(kind)) {
        it.dataset.shape = kinds.push(kind) - 1
      }
    }
  }
  return kinds
})()"""


def set_extra_style(tab, rules):
    tab.run(f"document.adoptedStyleSheets = [new CSSStyleSheet()];"
            f"document.adoptedStyleSheets[0].replaceSync(`{rules}`)")


def vanished_shapes(tab, scheme):
    """The shapes that ordinary colors show here, and that make no difference in forced colors."""
    tab.set_media(forced_colors="none", prefers_color_scheme=scheme)
    kinds = tab.run(FIND_SHAPES)
    assert kinds, "every section has the openings' bar"
    tab.set_media(forced_colors="active", prefers_color_scheme=scheme)
    vanished = []
    for number, kind in enumerate(kinds):
        shape = f"[data-shape='{number}']"
        box = tab.boxes(shape)[0]
        shown = tab.picture(box)
        part = "::before" if kind.endswith("::before") else ""
        set_extra_style(tab, f"{shape}{part} {{ visibility: hidden }} {shape} * {{ visibility: visible }}")
        if changed_share(shown, tab.picture(box)) < 0.01:
            vanished.append(kind.strip())
        set_extra_style(tab, "")
    return vanished


def check_every_shape(tab, scheme):
    vanished = set()
    for section in reversed(range(len(tab.boxes("[role=tab]")))):
        tab.click(f"[role=tab]:nth-of-type({section + 1})")
        tab.boxes(f"[role=tab]:nth-of-type({section + 1})[aria-selected=true]")
        vanished.update(vanished_shapes(tab, scheme))
    assert not vanished, f"these vanish in {scheme} forced colors: {sorted(vanished)}"


for scheme in ["light", "dark"]:
    with open_tab(forced_colors="active", prefers_color_scheme=scheme) as tab:
        check_every_shape(tab, scheme)
        check_the_picked_rating(tab)
