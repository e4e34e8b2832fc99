#!/usr/bin/env python3
"""Runs a very large play through the built program, and checks the bookings that it saves.

There are 30 actors, 150 roles and 1,200 entrances, and everyone changes at once 39 times.
"""
import fcntl, json, os, pty, random, select, struct, termios

ACTORS, ROLES_EACH, SCENES, HELPERS, CROSSING = 30, 5, 40, 5, 20


def cue(time):
    return {"time": time, "side": random.choice(["left", "right"])}


def role(actor, number):
    return {
        "name": f"Role {actor}-{number}",
        "actor": f"Actor {actor}",
        "costume": {
            "on": {"alone": 400, "helped": random.randint(8, 20)},
            "off": {"alone": 20, "helped": 5},
        },
        "appearances": [
            {"enter": cue(600 * scene), "exit": cue(600 * scene + random.randint(490, 500))}
            for scene in range(number, SCENES, ROLES_EACH)
        ],
    }


def run(keys):
    pid, terminal = pty.fork()
    if pid == 0:
        fcntl.ioctl(0, termios.TIOCSWINSZ, struct.pack("HHHH", 40, 120, 0, 0))
        os.execv(os.environ["PROGRAM"], ["doubling", "large"])

    shown = b""
    while select.select([terminal], [], [], 60)[0]:
        try:
            piece = os.read(terminal, 1 << 16)
        except OSError:  # This is how Linux says that the program has ended.
            piece = b""
        if not piece:
            assert os.waitpid(pid, 0)[1] == 0, shown[-2000:]
            return

        shown += piece
        if keys and b"cast" in shown:
            os.write(terminal, keys)
            keys = b""

    os.kill(pid, 9)
    raise SystemExit("the program stopped answering")


random.seed(1)
os.mkdir("large")
with open("large/play.json", "w") as file:
    json.dump({
        "crossing": CROSSING,
        "actors": [{"name": f"Actor {actor}"} for actor in range(ACTORS)],
        "helpers": [f"Helper {helper}" for helper in range(HELPERS)],
        "roles": [role(actor, number) for actor in range(ACTORS) for number in range(ROLES_EACH)],
    }, file)

# Books the helpers, moves a role and undoes that, lengthens the crossing, makes the first scene run
# long and a later one short, and saves the plots.
run(b"3b2\x1b[B\r\x1b[B\ruat\r\x15%d\rs5:00\r1:30\rs3:05:00\r-0:45\r4pq" % (CROSSING + 5))

with open("large/play.json") as file:
    play = json.load(file)
scenes = [scene for part in play["roles"] for scene in part["appearances"]]
changes = [{**scene["help"], "to": scene["help"]["side"]} for scene in scenes if "help" in scene]
deliveries = [
    {**scene["delivery"], "to": scene["enter"]["side"]} for scene in scenes if "delivery" in scene
]
bookings = sorted(changes + deliveries, key=lambda booking: (booking["helper"], booking["start"]))

assert play["crossing"] == CROSSING + 5
assert {scene["enter"]["time"] for scene in scenes} == {
    600 * scene + (0 if scene == 0 else 90 if scene <= 18 else 45) for scene in range(SCENES)
}
assert len(os.listdir("large/plots")) == ACTORS + HELPERS + 1
assert len(changes) >= 2 * HELPERS * (SCENES - 1), "each helper has room for two in every rush"
for first, second in zip(bookings, bookings[1:]):
    if first["helper"] == second["helper"]:
        walk = 0 if first["to"] == second["side"] else play["crossing"]
        assert first["end"] + walk <= second["start"], (first, second)

# Nobody has time to fetch, and the helpers have time to deliver everything.
with open("large/plots/wardrobe.txt") as file:
    wardrobe = file.read()
assert wardrobe.count(" delivers ") == len(deliveries) > 0 and "PROBLEM" not in wardrobe
for delivery in deliveries:
    assert delivery["side"] != delivery["to"] and delivery["end"] - delivery["start"] == play["crossing"]
