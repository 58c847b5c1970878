#!/usr/bin/env python3
"""Every picture comes back after the browser's graphics restart, as when a driver fails."""
import sys
import time

sys.dont_write_bytecode = True
from chromium import Tab

LIFE = {
    "errand": 28,
    "keepsakes": [{"good": "fish"}],
    "tied": {"good": "fish", "count": 12},
    "rafter": [
        {"generation": 0, "cord": {"good": "fish", "count": 23}},
        {"generation": 1, "cord": {"good": "macaw", "count": 5}},
    ],
}

# Each canvas's place on the page, and its pixels. A blank one has none.
PICTURES = """[...document.querySelectorAll('canvas')].map(canvas => {
  const blank = Object.assign(document.createElement('canvas'), {
    width: canvas.width,
    height: canvas.height,
  })
  const pixels = canvas.toDataURL()
  const place = canvas.id || canvas.closest('.ingredients, .wall, .rafter').className
  return [place, pixels == blank.toDataURL() ? null : pixels]
})"""

# These events don't bubble, so they're caught on their way down.
NOTE_RESTORING = """addEventListener('contextrestored', () => window.restored += 1, true)"""

# A finished count is repainted for seven of the story's seconds, which would hide a blank. The story
# takes at most 250 ms from a frame.
SETTLE = """(async () => {
  const frame = () => new Promise(requestAnimationFrame)
  for (let left = 7500, last = await frame(), now; left > 0; last = now) {
    now = await frame()
    left -= Math.min(now - last, 200)
  }
})()"""

STORY = """[document.body.innerText, document.querySelector('[aria-pressed=true]').textContent]"""


def click(tab, label):
    tab.evaluate(f"""[...document.querySelectorAll('button')]
      .find(button => (button.ariaLabel ?? button.textContent) == "{label}").click()""")


def restart_graphics(tab, meanwhile=lambda: None):
    """Returns two seconds after the browser has recovered."""
    tab.evaluate("window.restored = 0")
    tab.call("Browser.crashGpuProcess")
    meanwhile()
    tab.wait_for("window.restored")
    time.sleep(2)


def expect_all_back_after_restart(tab):
    pictures, story = tab.evaluate(PICTURES), tab.evaluate(STORY)
    assert {place for place, _ in pictures} == {"pass", "close-up", "ingredients", "wall", "rafter"}
    assert all(pixels for _, pixels in pictures) and story[1] == "Pause"

    restart_graphics(tab)
    missing = [was[0] for was, now in zip(pictures, tab.evaluate(PICTURES), strict=True) if was != now]
    assert not missing, f"These didn't come back: {missing}"
    assert tab.evaluate(STORY) == story


def open_with_count(tab, control, count):
    tab.open_paused(LIFE)
    tab.evaluate(NOTE_RESTORING)
    click(tab, control)
    tab.wait_for(f"document.querySelector('#count h2')?.textContent == '{count}'")
    tab.evaluate(SETTLE)


# Each has a browser of its own, since Chromium gives up on graphics that keep failing.
for control, count, restarts in [
    ("Feel the cord of fish", "2 fish", 2),
    ("Feel Kusi's cord of macaws", "5 macaws", 1),
    ("Tie a cord", "12 fish", 1),
]:
    with Tab() as tab:
        open_with_count(tab, control, count)
        for _ in range(restarts):
            expect_all_back_after_restart(tab)

# The captions' pictures first appear while the graphics are down, and the pass is running.
with Tab() as tab:
    tab.open_paused(LIFE)
    tab.evaluate(NOTE_RESTORING)
    click(tab, "Pause")
    restart_graphics(tab, meanwhile=lambda: click(tab, "Tie a cord"))
    pictures = tab.evaluate(PICTURES)
    assert len(pictures) == 7 and all(pixels for _, pixels in pictures)
