#!/usr/bin/env -S python3 -B
"""Reads the example's pixels with forced colors on, in a light theme and in a dark one."""
import collections
import itertools
import re

from chromium import Box, open_site

faults = []


def expect(holds, wanted):
    if not holds:
        faults.append(f"{scheme}: expected that {wanted}")


def luminance(color):
    linear = [it / 3294.6 if it <= 10 else ((it / 255 + 0.055) / 1.055) ** 2.4 for it in color]
    return sum(it * weight for it, weight in zip(linear, [0.2126, 0.7152, 0.0722]))


def inked(tab, box):
    """Gives the share of a box that has WCAG's contrast for graphics, 3 to 1, with the page."""
    [page] = tab.colors(Box(0, 0, 1, 1))
    shares = 0
    for color, share in tab.colors(box).items():
        darker, lighter = sorted([luminance(color), luminance(page)])
        if lighter + 0.05 >= 3 * (darker + 0.05):
            shares += share
    return shares


def mix(tab, box):
    """Gives a box's colors without the blends along its edges, which vary with their slope."""
    main = {color: share for color, share in tab.colors(box).items() if share > 0.05}
    return collections.Counter({color: share / sum(main.values()) for color, share in main.items()})


def difference(tab, one, other):
    """Is 0 if two boxes have the same mix of colors, and 1 if they have no color in common."""
    return sum((mix(tab, one) - mix(tab, other)).values())


def strip(box, start=0, end=1):
    """Gives a part of a box's width, at the height that a green has."""
    return Box(box.x + box.width * start, box.y + box.height / 2 - 7, box.width * (end - start), 14)


def legend(tab):
    titles = tab.each("figcaption span:has(.band)", "it => it.textContent")
    return dict(zip(titles, map(strip, tab.boxes("figcaption .band"))))


def check_legend(tab):
    samples = legend(tab)
    expect(len(samples) == 5, "the legend has five aspects")
    for title, sample in samples.items():
        expect(inked(tab, sample) > 0.15, f"the sample of {title} shows")
    for one, other in itertools.combinations(samples, 2):
        expect(difference(tab, samples[one], samples[other]) > 0.35, f"{one} differs from {other}")


def check_row(tab, label, bands):
    [track] = tab.boxes(f'[aria-label="Signal {label}"] .track')
    samples = legend(tab)
    for start, end, title in bands:
        band = strip(track, start / 90, end / 90)
        alike = [it for it, sample in samples.items() if difference(tab, band, sample) < 0.2]
        expect(alike == [title], f"{label} at {start}–{end} is like the sample of {title} alone")


def check_every_row(tab):
    for label in tab.each(".signal .tag", "it => it.textContent"):
        tips = tab.each(f'[aria-label="Signal {label}"] .band', "it => it.dataset.tip")
        bands = [re.fullmatch(r"(\d+)–(\d+) s: (.*)", tip).groups() for tip in tips]
        check_row(tab, label, [(int(start), int(end), title) for start, end, title in bands])


def check_stages(tab):
    for stage in tab.boxes(".slots > b"):
        expect(inked(tab, stage) > 0.7, "a stage is filled")
    for changeover in tab.boxes(".slots > span"):
        top = Box(changeover.x, changeover.y, changeover.width, 1)
        expect(inked(tab, top) > 0.7 and inked(tab, changeover) < 0.3, "a changeover is outlined")


def check_load(tab, row, percent):
    bar = tab.boxes(".bar")[row]
    middle = Box(bar.x, bar.y + bar.height / 2, bar.width, 1)
    expect(abs(100 * inked(tab, middle) - percent) < 1.5, f"row {row}'s load bar shows {percent}%")


def check_marks(tab):
    tab.click('[aria-label="Check the clearing times after K1"]')
    marks = tab.boxes(".gap")
    tab.take_picture()
    expect(len(marks) == 6, "K1 has six marks")
    for mark in marks + tab.boxes("figcaption .needed"):
        expect(inked(tab, Box(mark.x, mark.y, mark.width, 2)) > 0.7, "a mark shows its length")


def check_backgrounds(tab):
    """Whatever is drawn by its background alone has to show, on any screen."""
    for screen in [1, 2, 3]:
        tab.set_theme(scheme, is_forced=False)
        tab.click(f"[role=tab]:nth-of-type({screen})")
        tab.boxes([".movements", ".matrix", ".chart"][screen - 1])
        # Sortable keeps its own handles' dots, which are as faint as in any theme.
        tab.each(".page :not(.sortable-handle)", """it => {
            const style = getComputedStyle(it)
            const has_paint = style.backgroundImage != "none" || style.backgroundColor != "rgba(0, 0, 0, 0)"
            const is_empty = !it.textContent && !it.value && !it.querySelector("svg, input")
            it.toggleAttribute("data-drawing", has_paint && is_empty && it.offsetWidth > 0)
        }""")
        tab.set_theme(scheme, is_forced=True)
        tab.take_picture()
        names = tab.each("[data-drawing]", "it => it.className || it.parentElement.className")
        for name, box in zip(names, tab.boxes("[data-drawing]")):
            expect(inked(tab, box) > 0.15, f"the drawing in “{name}” shows")


for scheme in ["light", "dark"]:
    with open_site() as tab:
        tab.set_theme(scheme, is_forced=True)
        tab.boxes(".chart")
        tab.take_picture()
        check_legend(tab)
        check_row(tab, "K1", [(0, 23, "green"), (23, 27, "flashing green"), (27, 30, "amber"),
                              (30, 88, "red"), (88, 90, "red and amber")])
        check_every_row(tab)
        check_stages(tab)
        check_load(tab, 5, 77)
        for row, percent in enumerate(tab.each(".load b", "it => parseInt(it.textContent)")):
            check_load(tab, row, percent)
        check_marks(tab)
        check_backgrounds(tab)

if faults:
    raise SystemExit("\n".join(dict.fromkeys(faults)))
