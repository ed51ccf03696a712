#!/usr/bin/env python3
"""Asks four easy problems with every whole number up to 10,000, which takes a few minutes.

Run it as: PROGRAM=out/polyproof slow/years.py
"""
import os
import subprocess
from concurrent.futures import ThreadPoolExecutor


def questions(n):
    yield [f"(x-{n})^2(x^2+1) >= 0"]
    yield [f"x^4 + 3*{n}^4 >= 4*{n}^3x"]
    yield [f"x^3 + 2*{n}^3 >= 3*{n}^2x", "--nonneg", "x"]
    yield [f"a^4+b^4+2*{n}^4 >= 4*{n}^2ab"]


def missed(n):
    command = [os.environ["PROGRAM"], "--time", "10s"]
    return [
        question for question in questions(n)
        if subprocess.run(command + question, capture_output=True).returncode != 0
    ]


with ThreadPoolExecutor(os.cpu_count()) as pool:
    misses = sum(pool.map(missed, range(10_001)), [])
assert not misses, (len(misses), misses[:10])
