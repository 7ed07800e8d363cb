#!/usr/bin/env python3
"""Amends the largest map 300 times, with a bulk call open on each edition. It takes a minute.

Run it in an empty folder, with the built server's path in PROGRAM and a free port in PORT.
"""
import pathlib
import sys

sys.dont_write_bytecode = True
sys.path.insert(0, str(pathlib.Path(__file__).resolve().parent.parent / "test"))
from old_editions import check_three_hundred

if __name__ == "__main__":
    check_three_hundred(100_000, "2G")
