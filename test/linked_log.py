#!/usr/bin/env python3
# A log that's a link out of the job's folder isn't read, unless an option names the log itself.
# Only the built program has the limits that refuse it.
import datetime, math, os
from helpers import position, run, save_json

NOW = datetime.datetime.now(datetime.timezone.utc)


# Runs along the center from -3 m, with a report each second.
def write_log(path, minutes_ago, to_meter, kmh, ending):
    with open(path, "w") as log:
        for second in range(math.ceil((to_meter + 3) * 3.6 / kmh) + 1):
            moment = NOW + datetime.timedelta(minutes=-minutes_ago, seconds=second)
            station = min(second * kmh / 3.6 - 3, to_meter)
            log.write(f"{moment.isoformat()},{position(station)}{ending}\n")


os.mkdir("job")
settings = {"road_width_m": 4, "drum_width_m": 2, "spray_width_m": 4, "target_passes": 1}
save_json("job/job.json", settings)
with open("job/road.csv", "w") as road:
    road.write(f"latitude,longitude\n{position(0)}\n{position(60.2)}\n")
write_log("job/truck.csv", 10, 43.5, 8, ",1")
write_log("drum.csv", 9, 30.5, 4, "")
os.symlink("../drum.csv", "job/roller.csv")

run([(b"", b" 0% has 1 pass"), (b"", b"R Roller  can't read job/roller.csv: access is denied")])
run([(b"", b" 25% has 1 pass")], options=["--roller", "drum.csv"])
