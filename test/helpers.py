# Helpers for the scripts that run the built program on the job in the folder "job".
import fcntl, json, os, pty, select, struct, subprocess, termios, time

METERS_PER_DEGREE = 111_319.4908


# The road runs east along the equator.
def position(station):
    return f"0,{station / METERS_PER_DEGREE:.9f}"


def wait_for(terminal, text):
    began, output = time.monotonic(), b""
    while text not in output:
        assert time.monotonic() - began < 120, f"it didn't show {text}"
        if select.select([terminal], [], [], 1)[0]:
            output += os.read(terminal, 65536)
    print(f"{text.decode()} after {time.monotonic() - began:.2f} s")


# Each step is some keys to type, and the text that they should bring up.
def run(steps, options=()):
    terminal, child_end = pty.openpty()
    fcntl.ioctl(terminal, termios.TIOCSWINSZ, struct.pack("HHHH", 24, 80, 0, 0))
    command = [os.environ["PROGRAM"], "job", *options]
    child = subprocess.Popen(command, stdin=child_end, stdout=child_end)
    try:
        wait_for(terminal, b"quit")
        for keys, text in steps:
            os.write(terminal, keys + b"\x0c")  # Ctrl-L draws the cells that haven't changed too.
            wait_for(terminal, text)
        os.write(terminal, b"q")
        assert child.wait(60) == 0
    finally:
        child.kill()


def save_json(path, value):
    with open(path, "w") as file:
        json.dump(value, file)
