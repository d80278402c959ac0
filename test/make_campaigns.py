"""Writes before.csv and after.csv for example/francis.formulas, from a made-up turbine.

usage: python3 make_campaigns.py OPENINGS SPEEDS

The modification adds 0.35 percentage points everywhere, and up to 0.9 more at high flow and low
speed. The rig drifts by +0.15 in the first campaign and by -0.25 in the second, which also has
one bad reading. The files in example/ came from 10 openings and 11 speeds.
"""
import datetime
import math
import random
import sys

G, D = 9.8215, 0.349


def hill(speed, flow):
    x, y = (speed - 0.18) / 0.04, (flow - 0.155) / 0.06
    return 93.0 - 4.0 * x * x - 3.5 * y * y - 1.5 * x * y + 0.6 * y**3


def modified(speed, flow):
    distance = math.hypot((speed - 0.165) / 0.016, (flow - 0.190) / 0.022)
    return hill(speed, flow) + 0.35 + 0.9 * math.exp(-distance * distance)


def plan(openings, speeds, shift):
    """Sweeps the speed at each guide vane opening, with the reference point between sweeps."""
    points = [(0.18, 0.155, "BEP")]
    for opening in range(openings):
        for step in range(speeds):
            speed = 0.145 + 0.07 * (step + shift) / (speeds - 1)
            flow = (0.10 + 0.10 * (opening + shift) / (openings - 1)) * (1.36 - 2.0 * speed)
            points.append((speed, flow, ""))
        points.append((0.18, 0.155, "BEP"))
    return points


def write(name, points, efficiency, drift, start, bad_row=None):
    rng = random.Random(name)
    with open(f"{name}.csv", "w") as file:
        print("id,time,n,Q,H,T,temp,reference", file=file)
        for row, (speed, flow, reference) in enumerate(points):
            speed, flow = speed * rng.gauss(1, 0.0005), flow * rng.gauss(1, 0.0005)
            head, temp = rng.gauss(12, 0.05), rng.gauss(15, 0.3)
            eta = efficiency(speed, flow) + drift * row / (len(points) - 1) + rng.gauss(0, 0.035)
            eta -= 0.8 if row == bad_row else 0
            n = 60 * speed * math.sqrt(G * head) / D
            q = flow * D * D * math.sqrt(G * head)
            rho = 1000 - 0.0065 * (temp - 4) ** 2
            torque = eta / 100 * rho * G * q * head / (2 * math.pi * n / 60)
            time = start + datetime.timedelta(minutes=4 * row)
            cells = f"{n:.2f},{q:.6f},{head:.4f},{torque:.3f},{temp:.1f}"
            print(f"{name[0].upper()}{row + 1},{time:%Y-%m-%d %H:%M},{cells},{reference}", file=file)


openings, speeds = int(sys.argv[1]), int(sys.argv[2])
write("before", plan(openings, speeds, 0), hill, 0.15, datetime.datetime(2026, 9, 14, 8))
write("after", plan(openings, speeds, 0.4), modified, -0.25, datetime.datetime(2026, 11, 3, 8), 30)
