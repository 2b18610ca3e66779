#!/usr/bin/env python3
"""Runs test/catching_up.py for 52 weeks.

Run it in an empty folder, with PROGRAM and PORT set. It takes a little over a minute.
"""
import os
import subprocess
import sys

script = os.path.join(os.path.dirname(__file__), "..", "test", "catching_up.py")
subprocess.run([sys.executable, script, "52"], check=True)
