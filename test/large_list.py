#!/usr/bin/env python3
"""Imports 1,000 peaks into the built program, and checks their places against plain trigonometry."""
import csv, json, math, os, random

from typist import type_into_program

rng = random.Random(1)


def spot_of(row):
    """Uses the haversine formula, from the sample's anchor."""
    start, end, turn = map(math.radians, (28.4, row["latitude"], row["longitude"] - 83.7))
    haversine = math.sin((end - start) / 2) ** 2 + math.cos(start) * math.cos(end) * math.sin(turn / 2) ** 2
    distance = 2 * 637_100_000 * math.asin(math.sqrt(haversine))
    bearing = math.atan2(math.sin(turn), math.cos(start) * math.tan(end) - math.sin(start) * math.cos(turn))
    return {
        "east_cm": round(distance * math.sin(bearing)),
        "north_cm": round(distance * math.cos(bearing)),
        "height_cm": 100 * row["height"],
    }


# The first list adds every peak, and the second moves them all.
for path in ["peaks.csv", os.path.abspath("moved peaks.txt")]:
    rows = [
        {
            "local": f"हिमाल {i}",
            "visitor": f'Peak "{i}", north',
            "latitude": rng.uniform(24.5, 32.5),
            "longitude": rng.uniform(79, 88.4),
            "height": rng.randint(3000, 8800),
        }
        for i in range(1000)
    ]
    with open(path, "w", encoding="utf-8-sig", newline="") as file:
        writer = csv.DictWriter(file, rows[0].keys())
        writer.writeheader()
        writer.writerows(rows)

    type_into_program("listed.json", f"i{path}\rq".encode())
    with open("listed.json", encoding="utf-8") as file:
        assert json.load(file)["peaks"][8:] == [
            {"names": {"local": row["local"], "visitor": row["visitor"]}, "spot": spot_of(row)}
            for row in rows
        ]

# A pipe that nobody writes to is refused, so another name can be typed.
os.mkfifo("pipe.csv")
type_into_program("piped.json", b"ipipe.csv\r\x15peaks.csv\rq")
with open("piped.json", encoding="utf-8") as file:
    assert len(json.load(file)["peaks"]) == 1008
