"""Opens a page in Chromium, for the scripts beside this."""
import html
import json
import os
import pathlib
import re
import shutil
import subprocess


def ask(body, or_skip):
    """Returns the JSON that a page replaces its body with. With no Chromium, the script ends as skipped."""
    browser = shutil.which("chromium") or shutil.which("chromium-browser") or shutil.which("google-chrome")
    if not browser:
        pathlib.Path(os.environ["SKIP_FILE"]).write_text(or_skip)
        raise SystemExit

    page = pathlib.Path("page.html").absolute()
    page.write_text('<!doctype html><meta charset="utf-8"><body>' + body)

    # The page is our own, and Chromium's sandbox can't start in most containers.
    command = [browser, "--headless", "--no-sandbox", "--user-data-dir=profile", "--dump-dom", page.as_uri()]
    dom = subprocess.run(command, check=True, capture_output=True, text=True, timeout=120).stdout
    return json.loads(html.unescape(re.search(r"<body>(.*)</body>", dom, re.S)[1]))
