#!/usr/bin/env python3
"""Closes a real terminal on the built program while it says NOT SAVED, and looks for the edit."""
import fcntl, json, os, pty, select, struct, termios

PROGRAM = os.environ["PROGRAM"]


def write_play(folder, title):
    with open(f"{folder}/play.json", "w") as file:
        json.dump({"title": title}, file)


def read_play(path):
    with open(path) as file:
        return json.load(file)


def press(terminal, keys, text):
    os.write(terminal, keys)
    shown = b""
    while text not in shown:
        assert select.select([terminal], [], [], 20)[0], (text, shown)
        shown += os.read(terminal, 1 << 16)


def close_terminal_on(folder, command):
    os.mkdir(folder)
    write_play(folder, "Lear")
    pid, terminal = pty.fork()
    if pid == 0:
        fcntl.ioctl(0, termios.TIOCSWINSZ, struct.pack("HHHH", 24, 80, 0, 0))
        os.execvp(command[0], command)

    press(terminal, b"", b"cast")
    write_play(folder, "Retitled")
    press(terminal, b"2nAnn\r", b"SAVED")
    os.close(terminal)
    os.waitpid(pid, 0)

    # The program can outlive its shell, and holds the folder's lock until it ends.
    lock = os.open(folder, os.O_RDONLY)
    fcntl.flock(lock, fcntl.LOCK_EX)
    os.close(lock)
    assert read_play(f"{folder}/play.json") == {"title": "Retitled"}
    assert read_play(f"{folder}/play-unsaved.json")["actors"][0]["name"] == "Ann"


close_terminal_on("alone", [PROGRAM, "alone"])

# A shell passes the hangup on, so the program gets it more than once.
close_terminal_on("shell", ["bash", "--norc", "-ic", '"$PROGRAM" shell; true'])
