#!/usr/bin/env python3
"""Runs the built server with the largest competition that its limits allow, and kills it.

It grades two programs. With --fully-graded it goes on to grade the rest, which takes minutes.
"""
import http.client
import json
import os
import subprocess
import sys
import threading
import time
from concurrent.futures import ThreadPoolExecutor

JUDGES, PROGRAMS, ELEMENTS = 15, 500, 50
ORGANIZER = "the-organizer-token-for-this-script"
local = threading.local()


def start():
    settings = {**os.environ, "ORGANIZER_TOKEN": ORGANIZER}
    with open("server.log", "a") as log:
        server = subprocess.Popen(
            [os.environ["PROGRAM"]], env=settings, stdout=subprocess.PIPE, stderr=log
        )
    assert server.stdout.readline(), "the server didn't start"
    local.connection = None
    return server


def call(token, method, path, body=None, status=200):
    if getattr(local, "connection", None) is None:
        local.connection = http.client.HTTPConnection("127.0.0.1", os.environ["PORT"], timeout=60)
    headers = {"authorization": f"Bearer {token}", "content-type": "application/json"}
    local.connection.request(method, path, body and json.dumps(body), headers)
    reply = local.connection.getresponse()
    text = reply.read()
    assert reply.status == status, (method, path, reply.status, text)
    return None if status == 204 else json.loads(text)


def add_official():
    official = call(ORGANIZER, "POST", "/officials", {"name": "é" * 200}, 201)
    token = call(official["token"], "POST", "/me/token")["token"]
    call(token, "POST", "/me/token/confirm", status=204)
    return {"id": official["id"], "token": token}


def timed(name, work):
    began = time.monotonic()
    result = work()
    print(f"{name}: {time.monotonic() - began:.2f} s")
    return result


def in_parallel(work, items):
    with ThreadPoolExecutor(16) as pool:
        return list(pool.map(work, items))


server = start()
try:
    caller, substitute, *judges = [add_official() for _ in range(JUDGES + 2)]
    panel = {"name": "Worlds", "caller": caller["id"], "judges": [judge["id"] for judge in judges]}
    competition = "/competitions/" + call(ORGANIZER, "POST", "/competitions", panel, 201)["id"]
    points = [200 * grade for grade in range(-5, 6)]
    values = {"kind": "jump", "base_value": 1000, "grade_points": points}

    def set_values(code, status=200, **more):
        call(ORGANIZER, "PUT", f"{competition}/element-types/{code}", {**values, **more}, status)

    # Each element is three variants, of three jumps with the longest codes. All of them differ, except
    # that the last element repeats the first, and so is over its caps.
    variants = [f"{number:020}" for number in range(3 * (ELEMENTS - 1))]
    for variant in variants:
        set_values(variant.zfill(64), cap=1)
        set_values(variant, counts_as=variant.zfill(64))
    codes = ["+".join(variants[at : at + 3]) for at in range(0, len(variants), 3)]
    codes.append(codes[0])

    def skate(number):
        new = call(ORGANIZER, "POST", f"{competition}/programs", {"skater": f"{number}"}, 201)
        program = "/programs/" + new["id"]
        for code in codes:
            call(caller["token"], "POST", f"{program}/elements", {"code": code}, 201)
        call(caller["token"], "POST", f"{program}/finish")
        return program

    programs = timed("call every element", lambda: in_parallel(skate, range(PROGRAMS)))
    call(ORGANIZER, "POST", f"{competition}/programs", {"skater": "one too many"}, 409)
    timed("refuse new values", lambda: set_values(variants[0].zfill(64), 409, cap=2))

    def elements_of(program):
        lines = call(ORGANIZER, "GET", program)["elements"]
        return [f"{program}/elements/{line['id']}" for line in lines]

    def grade_all(chosen, graders):
        elements = [element for program in chosen for element in elements_of(program)]

        def grade_as(judge):
            for element in elements:
                call(judge["token"], "PUT", f"{element}/grade", {"grade": 5})

        in_parallel(grade_as, graders)

    def check_figures(count):
        def read_as(token):
            shown = call(token, "GET", competition)["judges"]
            figures = [(judge["grades_given"], judge["average_grade"]) for judge in shown]
            assert figures == [(count, 5)] * JUDGES, figures

        # Even one read takes a new thread, since this one's connection may have timed out.
        tokens = [ORGANIZER] + [judge["token"] for judge in judges]
        timed("read the figures", lambda: in_parallel(read_as, [ORGANIZER]))
        timed("read them 16 at once, four times", lambda: in_parallel(read_as, tokens * 4))

    def strike(element):
        call(caller["token"], "POST", f"{element}/review")
        call(caller["token"], "DELETE", element, status=204)

    def rename(element):
        call(caller["token"], "POST", f"{element}/review")
        call(caller["token"], "POST", f"{element}/review/close", {"code": codes[0]})

    begun = programs[::100]
    grade_all(begun, judges[:1])

    # Every element is still sealed, so this rewrites them all in one change.
    replacement = {"absent": judges[0]["id"], "substitute": substitute["id"]}
    path = f"{competition}/replacements"
    replaced = timed("replace a judge", lambda: call(ORGANIZER, "POST", path, replacement))
    assert replaced["grades_withdrawn"] == len(begun) * ELEMENTS
    judges[0] = substitute

    timed("grade two programs", lambda: grade_all(programs[:2], judges))
    timed("rename all of one", lambda: in_parallel(rename, elements_of(programs[1])))
    lines = call(ORGANIZER, "GET", programs[1])["elements"]
    assert [line["graded_as"] for line in lines] == codes
    assert all(line["code"] == codes[0] for line in lines)
    timed("strike all of one", lambda: in_parallel(strike, elements_of(programs[1])))

    server.kill()
    server.wait()
    server = timed("restart", start)
    assert call(ORGANIZER, "GET", programs[0])["total"] == 4000 * (ELEMENTS - 1)
    struck = call(ORGANIZER, "GET", programs[1])["struck"]
    assert [len(element["grades"]) for element in struck] == [JUDGES] * ELEMENTS
    path = f"{competition}/programs?limit=200"
    page = timed("list programs", lambda: call(ORGANIZER, "GET", path))
    assert sum(program["total"] is not None for program in page["items"]) == 2
    check_figures(2 * ELEMENTS)

    if "--fully-graded" in sys.argv:
        timed("grade the rest", lambda: grade_all(programs[2:], judges))
        check_figures(PROGRAMS * ELEMENTS)

    server.terminate()
    assert server.wait(30) == 0, "the server didn't stop cleanly"
finally:
    server.kill()
