#!/usr/bin/env python3
"""The main button pulses once it's ready, or has a steady ring if the browser asks for less motion.

A page test can't read a computed style. So this puts the button under the built site's styles, and
asks Chromium. site/src/controls.tests checks when the page gives it the class `ready`.
"""
import html
import json
import os
import re
import shutil
import subprocess
import tempfile
from pathlib import Path

PROBE = """
<main class="dark"><footer class="toolbar">
  <button class="main" id="waiting">Flip</button>
  <button class="main ready" id="ready">Flip</button>
</footer></main>
<pre id="shadows"></pre>
<script>
  const shadowsOf = button => [0, 450, 900, 9450].map(ms => {
    for (const animation of button.getAnimations()) animation.currentTime = ms;
    return getComputedStyle(button).boxShadow;
  });
  shadows.textContent = JSON.stringify([shadowsOf(waiting), shadowsOf(ready)]);
</script>
"""


def shadows(*flags):
    """The shadows of a waiting button and a ready one, at 0, 0.45, 0.9 and 9.45 seconds."""
    built = Path(os.environ["SITE"], "index.html").read_text()
    styles = "".join(re.findall(r"<style.*?</style>", built, re.DOTALL))
    chromium = os.environ.get("CHROME_PATH") or shutil.which("chromium")
    with tempfile.TemporaryDirectory(ignore_cleanup_errors=True) as folder:
        page = Path(folder, "probe.html")
        page.write_text("<!doctype html>" + styles + PROBE)
        dom = subprocess.run(
            [chromium, "--headless", "--no-sandbox", f"--user-data-dir={folder}/profile", *flags,
             "--dump-dom", page.as_uri()],
            capture_output=True, text=True, check=True, timeout=300,
        ).stdout
    return json.loads(html.unescape(re.search(r'<pre id="shadows">(.*?)</pre>', dom)[1]))


def gold_spread(shadow):
    """How many pixels a sharp gold shadow reaches beyond the button, or None if there's none."""
    found = re.search(r"rgba?\(240, 184, 72[^)]*\) 0px 0px 0px ([\d.]+)px", shadow)
    return found and float(found[1])


waiting, ready = shadows("--force-prefers-reduced-motion")
assert [gold_spread(shadow) for shadow in waiting] == [None] * 4, waiting
assert len(set(ready)) == 1 and gold_spread(ready[0]) == 5, ready

waiting, ready = shadows("--force-prefers-no-reduced-motion")
assert [gold_spread(shadow) for shadow in waiting] == [None] * 4, waiting
assert gold_spread(ready[0]) == 0 and 8 < gold_spread(ready[1]) < 16, ready
assert ready[2:] == ready[:2], ready
