#!/usr/bin/env python3
"""Asks for 50 of the longest reviews at once, which is more than there are connections to the database.

It takes a minute or two. Run it with the built program in PROGRAM and an empty database in DATABASE_URL.
"""
import pathlib
import sys

sys.dont_write_bytecode = True
sys.path.insert(0, str(pathlib.Path(__file__).parent.parent / "test"))
from whole_replies import check_replies

check_replies(at_once=50)
