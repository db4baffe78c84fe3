#!/usr/bin/env python3
"""Reads the project's pages as a new programmer would. It doesn't use the server."""
import pathlib
import re

ROOT = pathlib.Path(__file__).resolve().parent.parent
PAGES = ["AGENTS.md", "NOTES.md", "README.md"]

FILE_OR_FOLDER = re.compile(r"[\w/]+\.(?:md|py|stet|tests)\b|[\w/]+/(?![\w/])")
NAME_IN_BACKTICKS = re.compile(r"`([\w.]+)`")

# What a programmer wants to know, and the words that some one line of AGENTS.md has to answer with.
QUESTIONS = {
    "what kind of program this is": ["server", "Stet"],
    "which guide to read first": ["`stet doc first raw-server`"],
    "where a request is parsed": ["parsed", "src/protocol.stet"],
    "where its role is decided": ["role", "`role_for`", "src/staff.stet"],
    "where it's carried out": ["src/requests.stet", "src/commands.stet", "src/queries.stet"],
    "where the saved records are": ["records", "src/state.stet"],
    "where the written rules are": ["rules", "NOTES.md"],
    "where ROTATE and DUE start": ["`ROTATE`", "`DUE`", "src/rotation.stet"],
    "where FITS starts": ["`FITS`", "src/exhibition.stet"],
    "where BOOK and RESCHEDULE start": ["`BOOK`", "`RESCHEDULE`", "src/approval.stet"],
    "what to claim": ["a claim for each rule"],
    "what every write keeps": ["`State.rules`"],
    "where a command's effect goes": ["effect", "src/command_effects.stet"],
    "where the tests list the commands": ["`every_command`", "src/main.tests"],
    "where tests of behavior go": ["behavior", "beside each module"],
    "where races and failures go": ["races", "failures", "src/main.tests"],
    "where the tests' helpers are": ["src/helpers.tests"],
    "where the scripts' helpers are": ["scripts", "test/harness.py"],
    "what the code may use": ["hosts, files and programs", "package.stet"],
}


def read(path):
    return (ROOT / path).read_text(encoding="utf-8")


def unanswered_questions():
    lines = read("AGENTS.md").splitlines()
    if lines[:1] != ["# Working here"]:
        yield "AGENTS.md doesn't begin with the heading \"Working here\""
    for question, words in QUESTIONS.items():
        if not any(all(word in line for word in words) for line in lines):
            yield f"AGENTS.md doesn't say {question}"


def faults_in(page):
    text = read(page)
    if not re.match(r"# .+\n\s*\S", text):
        yield f"{page} doesn't have a heading with some text under it"
    for path in FILE_OR_FOLDER.findall(text):
        if not (ROOT / path).exists():
            yield f"{page} names {path}, which doesn't exist"


def declares(source, name):
    """A method may be declared as `fn Type.name`, or as `fn name` inside `Type is Trait`."""
    keyword = r"\b(?:const|data|def|fn|table|type) "
    owner, _, member = name.rpartition(".")
    in_trait = rf"\b{owner} is [\w.]+ \{{\n(?:(?:  .*)?\n)*?  fn {member}\("
    return re.search(rf"{keyword}{re.escape(name)}\b", source) or (owner and re.search(in_trait, source))


def misplaced_names():
    """A name in AGENTS.md is a request, or else is declared in a file that the same line names."""
    for line in read("AGENTS.md").splitlines():
        sources = [read(path) for path in FILE_OR_FOLDER.findall(line) if (ROOT / path).is_file()]
        for name in NAME_IN_BACKTICKS.findall(line):
            if name.isupper():
                if f'["{name}"' not in read("src/protocol.stet"):
                    yield f"AGENTS.md names {name}, which isn't a request"
            elif not any(declares(source, name) for source in sources):
                yield f"AGENTS.md names {name}, which no file on its line declares"


faults = [fault for page in PAGES for fault in faults_in(page)]
faults += [*misplaced_names(), *unanswered_questions()]
assert not faults, "\n".join(faults)
