#!/usr/bin/env python3
# Opens the longest and widest road, with a point every 10 m and ten hours of ten reports a second
# from each machine, and checks the report that the built program saves.
import datetime, fcntl, os, pty, select, struct, subprocess, termios, time

METERS_PER_DEGREE = 111_319.4908
START = datetime.datetime(2020, 6, 1, 6)


def position(station):
    return f"0,{station / METERS_PER_DEGREE:.9f}"


# Each machine drives 36 km along the center at a meter a second.
def write_log(path, delay, ending):
    with open(path, "w") as log:
        for tick in range(360_010):
            moment = START + datetime.timedelta(seconds=delay + tick / 10)
            log.write(f"{moment.isoformat()}Z,{position(tick / 10 - 0.5)}{ending}\n")


def wait_for(text):
    began, output = time.monotonic(), b""
    while text not in output:
        assert time.monotonic() - began < 120, f"it didn't show {text}"
        if select.select([terminal], [], [], 1)[0]:
            output += os.read(terminal, 65536)
    print(f"{text.decode()} after {time.monotonic() - began:.2f} s")


os.mkdir("job")
with open("job/job.json", "w") as job:
    job.write('{"road_width_m": 50, "drum_width_m": 2, "spray_width_m": 3, "target_passes": 1}')
with open("job/road.csv", "w") as road:
    road.write("latitude,longitude\n")
    road.writelines(f"{position(min(point * 10, 49_999.9))}\n" for point in range(5001))
write_log("job/truck.csv", 0, ",1")
write_log("job/roller.csv", 60, "")

terminal, child_end = pty.openpty()
fcntl.ioctl(terminal, termios.TIOCSWINSZ, struct.pack("HHHH", 24, 80, 0, 0))
child = subprocess.Popen([os.environ["PROGRAM"], "job"], stdin=child_end, stdout=child_end)
try:
    wait_for(b"quit")
    os.write(terminal, b"s")
    wait_for(b"layer-1-report-1.txt")
    os.write(terminal, b"q")
    assert child.wait(60) == 0
finally:
    child.kill()

with open("job/records/layer-1-report-1.txt", encoding="utf-8") as saved:
    report = saved.read()
assert "done: 72000 m²" in report and "dried out: 36000 m²" in report, report
