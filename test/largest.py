#!/usr/bin/env python3
"""Runs the built server with the largest competition that its limits allow, and kills it.

It grades two programs. With --fully-graded it goes on to grade the rest, which takes minutes.
"""
import http.client
import json
import os
import subprocess
import sys
import threading
import time
from concurrent.futures import ThreadPoolExecutor

JUDGES, PROGRAMS, ELEMENTS = 15, 500, 50
ORGANIZER = "the-organizer-token-for-this-script"

# Each element is three variants, of three jumps with the longest codes. All of them differ, except
# that the last element repeats the first, and so is over its caps.
VARIANTS = [f"{number:020}" for number in range(3 * (ELEMENTS - 1))]
CODES = ["+".join(VARIANTS[at : at + 3]) for at in range(0, len(VARIANTS), 3)]
CODES.append(CODES[0])

local = threading.local()


def start():
    settings = {**os.environ, "ORGANIZER_TOKEN": ORGANIZER}
    with open("server.log", "a") as log:
        server = subprocess.Popen(
            [os.environ["PROGRAM"]], env=settings, stdout=subprocess.PIPE, stderr=log
        )
    assert server.stdout.readline(), "the server didn't start"
    local.connection = None
    return server


def call(token, method, path, body=None, status=200):
    if getattr(local, "connection", None) is None:
        local.connection = http.client.HTTPConnection("127.0.0.1", os.environ["PORT"], timeout=60)
    headers = {"authorization": f"Bearer {token}", "content-type": "application/json"}
    local.connection.request(method, path, body and json.dumps(body), headers)
    reply = local.connection.getresponse()
    text = reply.read()
    assert reply.status == status, (method, path, reply.status, text)
    return None if status == 204 else json.loads(text)


def add_official():
    official = call(ORGANIZER, "POST", "/officials", {"name": "é" * 200}, 201)
    token = call(official["token"], "POST", "/me/token")["token"]
    call(token, "POST", "/me/token/confirm", status=204)
    return {"id": official["id"], "token": token}


def timed(name, work):
    began = time.monotonic()
    result = work()
    print(f"{name}: {time.monotonic() - began:.2f} s")
    return result


def in_parallel(work, items):
    with ThreadPoolExecutor(16) as pool:
        return list(pool.map(work, items))


class Competition:
    """A competition with the largest panel, and the requests that the steps below make of it."""

    def __init__(self):
        self.caller, *self.judges = [add_official() for _ in range(JUDGES + 1)]
        judge_ids = [judge["id"] for judge in self.judges]
        panel = {"name": "Worlds", "caller": self.caller["id"], "judges": judge_ids}
        self.path = "/competitions/" + call(ORGANIZER, "POST", "/competitions", panel, 201)["id"]

    def set_values(self, code, status=200, **more):
        points = [200 * grade for grade in range(-5, 6)]
        values = {"kind": "jump", "base_value": 1000, "grade_points": points, **more}
        call(ORGANIZER, "PUT", f"{self.path}/element-types/{code}", values, status)

    def skate(self, number):
        new = call(ORGANIZER, "POST", f"{self.path}/programs", {"skater": f"{number}"}, 201)
        program = "/programs/" + new["id"]
        for code in CODES:
            call(self.caller["token"], "POST", f"{program}/elements", {"code": code}, 201)
        call(self.caller["token"], "POST", f"{program}/finish")
        return program

    def rename(self, element):
        call(self.caller["token"], "POST", f"{element}/review")
        call(self.caller["token"], "POST", f"{element}/review/close", {"code": CODES[0]})

    def strike(self, element):
        call(self.caller["token"], "POST", f"{element}/review")
        call(self.caller["token"], "DELETE", element, status=204)


def jump_of(variant):
    return variant.zfill(64)


def elements_of(program):
    lines = call(ORGANIZER, "GET", program)["elements"]
    return [f"{program}/elements/{line['id']}" for line in lines]


def grade_all(programs, judges):
    elements = [element for program in programs for element in elements_of(program)]

    def grade_as(judge):
        for element in elements:
            call(judge["token"], "PUT", f"{element}/grade", {"grade": 5})

    in_parallel(grade_as, judges)


# The steps, in the order that main takes them.


def call_every_element(worlds):
    for variant in VARIANTS:
        worlds.set_values(jump_of(variant), cap=1)
        worlds.set_values(variant, counts_as=jump_of(variant))

    programs = timed("call every element", lambda: in_parallel(worlds.skate, range(PROGRAMS)))
    call(ORGANIZER, "POST", f"{worlds.path}/programs", {"skater": "one too many"}, 409)
    timed("refuse new values", lambda: worlds.set_values(jump_of(VARIANTS[0]), 409, cap=2))
    return programs


def replace_a_judge(worlds, programs):
    absent, substitute = worlds.judges[0], add_official()
    begun = programs[::100]
    grade_all(begun, [absent])

    # Every element is still sealed, so this rewrites them all in one change.
    replacement = {"absent": absent["id"], "substitute": substitute["id"]}
    path = f"{worlds.path}/replacements"
    replaced = timed("replace a judge", lambda: call(ORGANIZER, "POST", path, replacement))
    assert replaced["grades_withdrawn"] == len(begun) * ELEMENTS
    worlds.judges[0] = substitute


def rename_and_strike_all(worlds, program):
    timed("rename all of one", lambda: in_parallel(worlds.rename, elements_of(program)))
    lines = call(ORGANIZER, "GET", program)["elements"]
    assert [line["graded_as"] for line in lines] == CODES
    assert all(line["code"] == CODES[0] for line in lines)
    timed("strike all of one", lambda: in_parallel(worlds.strike, elements_of(program)))


def check_results(worlds, graded, emptied):
    assert call(ORGANIZER, "GET", graded)["total"] == 4000 * (ELEMENTS - 1)
    struck = call(ORGANIZER, "GET", emptied)["struck"]
    assert [len(element["grades"]) for element in struck] == [JUDGES] * ELEMENTS
    path = f"{worlds.path}/programs?limit=200"
    page = timed("list programs", lambda: call(ORGANIZER, "GET", path))
    assert sum(program["total"] is not None for program in page["items"]) == 2


def check_figures(worlds, count):
    def read_as(token):
        shown = call(token, "GET", worlds.path)["judges"]
        figures = [(judge["grades_given"], judge["average_grade"]) for judge in shown]
        assert figures == [(count, 5)] * JUDGES, figures

    # Even one read takes a new thread, since this one's connection may have timed out.
    tokens = [ORGANIZER] + [judge["token"] for judge in worlds.judges]
    timed("read the figures", lambda: in_parallel(read_as, [ORGANIZER]))
    timed("read them 16 at once, four times", lambda: in_parallel(read_as, tokens * 4))


def main():
    server = start()
    try:
        worlds = Competition()
        programs = call_every_element(worlds)
        replace_a_judge(worlds, programs)
        timed("grade two programs", lambda: grade_all(programs[:2], worlds.judges))
        rename_and_strike_all(worlds, programs[1])

        server.kill()
        server.wait()
        server = timed("restart", start)
        check_results(worlds, graded=programs[0], emptied=programs[1])
        check_figures(worlds, 2 * ELEMENTS)

        if "--fully-graded" in sys.argv:
            timed("grade the rest", lambda: grade_all(programs[2:], worlds.judges))
            check_figures(worlds, PROGRAMS * ELEMENTS)

        server.terminate()
        assert server.wait(30) == 0, "the server didn't stop cleanly"
    finally:
        server.kill()


main()
