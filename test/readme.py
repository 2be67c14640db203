#!/usr/bin/env python3
"""Runs each example in README.md, and compares what it prints. A line of "..." stands for any lines."""
import os
import pathlib
import re
import textwrap

from stopes import run

os.chdir(pathlib.Path(__file__).resolve().parent.parent)
page = pathlib.Path("README.md").read_text()
examples = re.findall(r"^    \$ tmp/main (.*)\n((?:\n*    .*\n)+)", page, re.MULTILINE)
assert 0 < len(examples) == page.count("    $ ")
for arguments, shown in examples:
    result = run(*arguments.split())
    pattern = r"(?:.*\n)+".join(map(re.escape, textwrap.dedent(shown).split("...\n")))
    assert result.returncode == 0 and re.fullmatch(pattern, result.stdout), (arguments, result)
