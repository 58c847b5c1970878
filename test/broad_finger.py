#!/usr/bin/env python3
"""A broad finger on any letter of a name reaches that name's cord.

A browser moves such a tap to whatever it thinks was meant. A page test's finger is only a point.
"""
import sys

sys.dont_write_bytecode = True
from chromium import Tab

# Each click is noted, and kept from the page so that nothing moves.
NOTE_CLICKS = """addEventListener('click', event => {
  event.stopPropagation()
  window.reached = event.target.closest('button')?.textContent ?? 'no button'
}, true)"""

# The top and the foot of each name's first two letters and its last two.
LETTERS = """[...document.querySelectorAll('.cords span')].flatMap(span => {
  const name = [...span.childNodes].find(node => node.nodeType == Node.TEXT_NODE)
  return [0, 1, name.length - 2, name.length - 1].flatMap(index => {
    const letter = new Range()
    letter.setStart(name, index)
    letter.setEnd(name, index + 1)
    const { x, y, width, height } = letter.getBoundingClientRect()
    return [-3, 3].map(down => [name.data, index, x + width / 2, y + height / 2 + down])
  })
})"""


def tap(tab, x, y):
    tab.evaluate("window.reached = null")
    finger = {"x": x, "y": y, "radiusX": 20, "radiusY": 20}
    tab.call("Input.dispatchTouchEvent", type="touchStart", touchPoints=[finger])
    tab.call("Input.dispatchTouchEvent", type="touchEnd", touchPoints=[])
    tab.wait_for("window.reached")
    return tab.evaluate("window.reached")


misses = []
with Tab() as tab:
    tab.call("Emulation.setTouchEmulationEnabled", enabled=True)
    for width, height in [(360, 640), (640, 360), (820, 1180)]:
        tab.call("Emulation.setDeviceMetricsOverride", width=width, height=height,
                 deviceScaleFactor=1, mobile=True)
        for errand in range(4):
            tab.open_paused({"errand": errand, "felt": ["fish"]})
            tab.evaluate(NOTE_CLICKS)
            letters = tab.evaluate(LETTERS)
            assert len(letters) == 24, letters
            for name, index, x, y in letters:
                reached = tap(tab, x, y)
                if reached != name:
                    misses.append(f"At {width} by {height}, letter {index} of {name} got {reached}.")

sys.exit("\n".join(misses) or None)
