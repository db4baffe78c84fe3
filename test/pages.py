#!/usr/bin/env python3
"""Reads the project's pages as a new programmer would. It doesn't use the server."""
import pathlib

ROOT = pathlib.Path(__file__).resolve().parent.parent

# What a programmer wants to know, and the words that some one line of AGENTS.md has to answer with.
QUESTIONS = {
    "what kind of program this is": ["server", "Stet"],
    "which guide to read first": ["`stet doc first raw-server`"],
    "where a request is parsed": ["parsed", "src/protocol.stet"],
    "where its role is decided": ["role", "`role_for`", "src/staff.stet"],
    "where it's carried out": ["src/requests.stet", "src/commands.stet", "src/queries.stet"],
    "where the saved records are": ["records", "src/state.stet"],
    "where the written rules are": ["rules", "NOTES.md"],
    "where ROTATE and DUE start": ["`ROTATE`", "`DUE`", "src/rotation.stet"],
    "where FITS starts": ["`FITS`", "src/exhibition.stet"],
    "where BOOK and RESCHEDULE start": ["`BOOK`", "`RESCHEDULE`", "src/approval.stet"],
    "what to claim": ["a claim for each rule"],
    "what every write keeps": ["`State.rules`"],
    "where a command's effect goes": ["effect", "src/command_effects.stet"],
    "where the tests list the commands": ["`every_command`", "src/main.tests"],
    "where tests of behavior go": ["behavior", "beside each module"],
    "where races and failures go": ["races", "failures", "src/main.tests"],
    "where the tests' helpers are": ["src/helpers.tests"],
    "where the scripts' helpers are": ["scripts", "test/harness.py"],
    "what the code may use": ["hosts, files and programs", "package.stet"],
}


def read(path):
    return (ROOT / path).read_text(encoding="utf-8")


def unanswered_questions():
    lines = read("AGENTS.md").splitlines()
    if lines[:1] != ["# Working here"]:
        yield "AGENTS.md doesn't begin with the heading \"Working here\""
    for question, words in QUESTIONS.items():
        if not any(all(word in line for word in words) for line in lines):
            yield f"AGENTS.md doesn't say {question}"


faults = list(unanswered_questions())
assert not faults, "\n".join(faults)
