#!/usr/bin/env python3
# Runs the example in README.md, and compares what it prints with what's shown there.
import os, pathlib, re, subprocess

readme = (pathlib.Path(__file__).parent.parent / "README.md").read_text(encoding="utf-8")
example = readme.split("```console\n")[1].split("```")[0]

os.mkdir("bin")
os.symlink(os.environ["PROGRAM"], "bin/leaving-soon")
os.environ["PATH"] = os.path.abspath("bin") + os.pathsep + os.environ["PATH"]

printed = ""
for command in re.findall(r"^\$ (.*)", example, re.MULTILINE):
    result = subprocess.run(command, shell=True, check=True, stdout=subprocess.PIPE, text=True)
    printed += f"$ {command}\n{result.stdout}"

# The example says that its days and its path will differ.
def without_days(text):
    return re.sub(r"(\w+day )?\b\d{1,2} [A-Z][a-z]+ \d{4}", "DAY", text)

assert without_days(printed.replace(os.getcwd(), "/srv")) == without_days(example), printed
