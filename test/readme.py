#!/usr/bin/env python3
"""Checks that README.md's example shows week.csv, and just what the built program prints for it."""
import os
import pathlib
import subprocess
import textwrap

top = pathlib.Path(__file__).resolve().parent.parent
readme, week = (top / "README.md").read_text(encoding="utf-8"), top / "week.csv"
report = subprocess.check_output([os.environ["PROGRAM"], week], text=True)
for text in [week.read_text(), report]:
    assert f":\n\n{textwrap.indent(text, '    ')}\n" in readme, text
