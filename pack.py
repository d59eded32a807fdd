#!/usr/bin/env python3
"""Packs the built site into one HTML file, which opens straight from a memory stick.

A browser won't load a page's module script from a disk, but it will run one that's inside the page.

    python3 pack.py site/dist untangle.html
"""
import base64
import hashlib
import re
import sys
from pathlib import Path

SCRIPT_TAG = re.compile(r'<script type="module" src="([^"]+)"[^>]*></script>')


def pack(site: Path) -> str:
    page = (site / "index.html").read_text(encoding="utf-8")
    tag = SCRIPT_TAG.search(page)
    script = (site / tag[1]).read_text(encoding="utf-8").replace("</script", r"<\/script")

    # The page's content policy lets an inline script run only if it lists the script's hash.
    digest = base64.b64encode(hashlib.sha256(script.encode()).digest()).decode()
    page = page.replace("script-src ", f"script-src 'sha256-{digest}' ", 1)
    return page.replace(tag[0], f'<script type="module">{script}</script>')


if __name__ == "__main__":
    if len(sys.argv) != 3:
        sys.exit(__doc__)
    Path(sys.argv[2]).write_bytes(pack(Path(sys.argv[1])).encode())
