#!/usr/bin/env python3
"""Every picture comes back after the browser's graphics restart, as when a driver fails."""
import sys
import time

sys.dont_write_bytecode = True
from chromium import Tab

LIFE = {
    "errand": 28,
    "keepsakes": [{"good": "fish"}],
    "rafter": [
        {"generation": 0, "cord": {"good": "fish", "count": 23}},
        {"generation": 1, "cord": {"good": "macaw", "count": 5}},
    ],
}

# Each canvas's place on the page, and its pixels. A blank one has none.
PICTURES = """[...document.querySelectorAll('canvas')].map(canvas => {
  const blank = Object.assign(document.createElement('canvas'), {
    width: canvas.width,
    height: canvas.height,
  })
  const pixels = canvas.toDataURL()
  const place = canvas.id || canvas.closest('.ingredients, .wall, .rafter').className
  return [place, pixels == blank.toDataURL() ? null : pixels]
})"""

# These events don't bubble, so they're caught on their way down.
NOTE_RESTORING = """addEventListener('contextrestored', () => window.restored += 1, true)"""

STORY = """[document.body.innerText, document.querySelector('[aria-pressed=true]').textContent]"""


def click(tab, label):
    tab.evaluate(f"""[...document.querySelectorAll('button')]
      .find(button => (button.ariaLabel ?? button.textContent) == "{label}").click()""")


def settled_pictures(tab):
    earlier = None
    while (pictures := tab.evaluate(PICTURES)) != earlier:
        earlier = pictures
        time.sleep(2)
    return pictures


def expect_all_back_after_restart(tab):
    pictures, story = settled_pictures(tab), tab.evaluate(STORY)
    assert {place for place, _ in pictures} == {"pass", "close-up", "ingredients", "wall", "rafter"}
    assert all(pixels for _, pixels in pictures) and story[1] == "Pause"

    tab.evaluate("window.restored = 0")
    tab.call("Browser.crashGpuProcess")
    tab.wait_for(f"window.restored >= {len(pictures)}")
    time.sleep(2)
    missing = [was[0] for was, now in zip(pictures, tab.evaluate(PICTURES), strict=True) if was != now]
    assert not missing, f"These didn't come back: {missing}"
    assert tab.evaluate(STORY) == story


with Tab() as tab:
    tab.open_paused(LIFE)
    tab.evaluate(NOTE_RESTORING)
    click(tab, "Feel the cord of fish")
    tab.wait_for("document.querySelector('#count h2')?.textContent == '2 fish'")

    # A finished count is repainted for seven seconds, which would hide a blank.
    time.sleep(8)
    expect_all_back_after_restart(tab)
