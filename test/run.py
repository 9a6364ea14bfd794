#!/usr/bin/env python3
"""Types into the built program, $PROGRAM, on a pseudo-terminal, and checks what it draws."""
import datetime
import json
import os
from pseudo_terminal import Program


def publish(text):
    with open("now.json.new", "w") as file:
        file.write(text)
    os.replace("now.json.new", "now.json")


def snapshot(user):
    now = datetime.datetime.now(datetime.timezone.utc).isoformat()
    job = {"id": "7", "user": user, "machines": 2, "limit": "1h"}
    return json.dumps({"taken": now, "machines": 4, "waiting": [job]})


publish(snapshot("ana"))
with Program("now.json") as program:
    program.wait_for("requested limits")
    program.type("t")
    program.wait_for("typical run times")
    publish("{")
    program.wait_for("Not updated")
    publish(snapshot("zelda"))
    program.wait_for("zelda")
    program.quit()
