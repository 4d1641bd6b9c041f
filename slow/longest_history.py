#!/usr/bin/env python3
"""Asks for a history of 1,000 attempts of 10,000 moves each, whose names come to a gigabyte.

It takes a few minutes. Run it with the built program in PROGRAM and an empty database in DATABASE_URL.
"""
import pathlib
import sys

sys.dont_write_bytecode = True
sys.path.insert(0, str(pathlib.Path(__file__).parent.parent / "test"))
from history import check_history

check_history(count=1_000)
