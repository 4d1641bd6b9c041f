#!/usr/bin/env python3
"""Asks for wanted lists at the largest deal that still has room, while a player goes on calling.

The deal is one long line and then a fan, so the first way is as long as can be, and 1.6 million
positions tie for nearest. Its labels and names are the longest allowed.

It takes several minutes. Run it with the built program in PROGRAM and an empty database in DATABASE_URL.
"""
import pathlib
import sys

sys.dont_write_bytecode = True
sys.path.insert(0, str(pathlib.Path(__file__).parent.parent / "test"))
from wanted import check_wanted

check_wanted(explored=399_999, moves=1_999_999)
