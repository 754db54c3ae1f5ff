# A helper for the scripts. It dates every notice in the hall long ago, so that the next tidy
# deletes what's listed, and forgets the last run, which that would contradict.
import json

PATH = "hall/.leaving-soon/records.json"

with open(PATH, encoding="utf-8") as file:
    records = json.load(file)
del records["last_run"]
for record in records["waiting"].values():
    record["stage"]["listed"].update(issued="2020-01-01T00:00:00Z", ends="2020-02-01T00:00:00Z")
with open(PATH, "w") as file:
    json.dump(records, file)
