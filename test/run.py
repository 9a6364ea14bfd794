#!/usr/bin/env python3
"""Types into the built program, $PROGRAM, on a pseudo-terminal, and checks what it draws."""
import datetime
import json
from pseudo_terminal import Program

now = datetime.datetime.now(datetime.timezone.utc).isoformat()
job = {"id": "7", "user": "ana", "machines": 2, "limit": "1h"}
with open("now.json", "w") as file:
    json.dump({"cluster": "Tiny", "taken": now, "machines": 4, "waiting": [job]}, file)

with Program("now.json") as program:
    program.wait_for("requested limits")
    program.type("t")
    program.wait_for("typical run times")
    program.quit()
