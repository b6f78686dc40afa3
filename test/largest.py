#!/usr/bin/env python3
# Opens the longest and widest road, with a point every 10 m and ten hours of ten reports a second
# from each machine, and checks the report that the built program saves. Then it does the same with
# a break every 100 m, and a layer begun at a different time in each section, on both screens.
import datetime, os
from helpers import position, run, save_json

START = datetime.datetime(2020, 6, 1, 6)


# Each machine drives 36 km along the center at a meter a second.
def write_log(path, delay, ending):
    with open(path, "w") as log:
        for tick in range(360_010):
            moment = START + datetime.timedelta(seconds=delay + tick / 10)
            log.write(f"{moment.isoformat()}Z,{position(tick / 10 - 0.5)}{ending}\n")


def check_report(name, *phrases):
    with open(f"job/records/{name}", encoding="utf-8") as saved:
        report = saved.read()
    assert all(phrase in report for phrase in phrases), report


os.mkdir("job")
settings = {"road_width_m": 50, "drum_width_m": 2, "spray_width_m": 3, "target_passes": 1}
save_json("job/job.json", settings)
with open("job/road.csv", "w") as road:
    road.write("latitude,longitude\n")
    road.writelines(f"{position(min(point * 10, 49_999.9))}\n" for point in range(5001))
write_log("job/truck.csv", 0, ",1")
write_log("job/roller.csv", 60, "")

run([(b"s", b"layer-1-report-1.txt")])
check_report("layer-1-report-1.txt", "done: 72000 m²", "dried out: 36000 m²")

# Each layer begins when the truck is 24.5 m into its section.
starts = [
    {
        "from_m": meter,
        "to_m": min(meter + 100, 49_999),
        "time": f"{(START + datetime.timedelta(seconds=meter + 25)).isoformat()}Z",
    }
    for meter in range(0, 50_000, 100)
]
save_json("job/records/layers.json", {"starts": [], "section_starts": starts})
save_json("job/job.json", {**settings, "section_breaks_m": list(range(100, 50_000, 100))})
run([(b"[", b"Section 360 "), (b"s", b"report-1.txt"), (b"ny", b"Began layer 3")])
check_report("35900-36000m-layer-2-report-2.txt", "done: 150 m²", "dried out: 75 m²")

# The compact screen has 19 lines for the 200 lanes, so the first has 11 and is 23.6 m left.
run([(b"m", b"23.6L"), (b"[[", b"Section 359 "), (b"-" * 10, b"40960 m"), (b"ny", b"Began layer 3")])
check_report("35800-35900m-layer-2-report-1.txt", "done: 150 m²", "dried out: 75 m²")
