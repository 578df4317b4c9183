#!/usr/bin/env python3
"""Checks by pictures that high contrast, in light and in dark, hides nothing that matters."""
from chromium import open_tab

CHOICES = ["Not asked", "Well below", "Below the bar", "Meets the bar", "Well above"]


def changed_share(one, other):
    """The share of pixels that plainly differ, which leaves out how an edge was smoothed."""
    changes = [max(abs(a - b) for a, b in zip(*pair)) for pair in zip(one, other, strict=True)]
    return sum(change > 64 for change in changes) / len(changes)


def check_the_picked_rating(tab):
    tab.click("[data-candidate='Felix Brandt'] h3 button")
    tab.click(".toolbar > button")

    def pick(skill, choice):
        """Returns a picture of each of the skill's choices, once the focus has moved on."""
        tab.click(f"[aria-label='{skill}: {choice}']")
        tab.click("[data-form] h2")
        return [tab.picture(box) for box in tab.boxes(f".entry[aria-label='{skill}'] label")]

    # The note keeps its field open, so that the choices stay where they are.
    pick("Debugging", "Well below")
    tab.click("[aria-label='Note on Debugging']")
    tab.call("Input.insertText", text="Quick.")

    pictures = {choice: pick("Debugging", choice) for choice in CHOICES}
    for at, choice in enumerate(CHOICES):
        unpicked = [pictures[other][at] for other in CHOICES if other != choice]
        for it in unpicked:
            assert changed_share(it, pictures[choice][at]) > 0.25, f"{choice} isn't marked"
            assert changed_share(it, unpicked[0]) < 0.01, f"{choice} changes for another's pick"


for scheme in ["light", "dark"]:
    with open_tab(forced_colors="active", prefers_color_scheme=scheme) as tab:
        check_the_picked_rating(tab)
