#!/usr/bin/env python3
"""Runs the built server with years of pieces, the longest message and the largest photo, and
then restarts it in another time zone."""
import contextlib
import datetime
import json
import os
import re
import subprocess
import time
import urllib.request
import uuid

URL = os.environ["URL"]
PASSWORD = "clay-and-cobalt"
PIECES = 2_000
BY_POST = 500
LONGEST_MESSAGE = "\N{TULIP}" * 10_000
LARGEST_PHOTO = b"\xff\xd8\xff\xe0".ljust(5_000_000, b"x")


class Person:
    def __init__(self):
        self.cookie = ""

    def request(self, path, body=None, content_type="application/json"):
        headers = {"cookie": self.cookie, "content-type": content_type, "origin": URL}
        headers["idempotency-key"] = uuid.uuid4().hex
        with urllib.request.urlopen(urllib.request.Request(URL + path, body, headers)) as reply:
            self.cookie = reply.headers.get("set-cookie", self.cookie).split(";")[0]
            return reply.read()

    def call(self, export, **arguments):
        return json.loads(self.request(f"/_calls/{export}", json.dumps(arguments).encode()) or "null")

    def upload(self, piece_id, photo):
        arguments = json.dumps({"id": piece_id, "photo": 1}).encode()
        part = b"--cut\r\ncontent-disposition: form-data; name="
        body = part + b'"arguments"\r\n\r\n' + arguments + b"\r\n"
        body += part + b'"photo"; filename="photo.jpg"\r\n\r\n' + photo + b"\r\n--cut--\r\n"
        self.request("/_calls/photos/set", body, "multipart/form-data; boundary=cut")


def wait_for(find):
    for _ in range(600):
        try:
            if found := find():
                return found
        except OSError:
            pass
        time.sleep(0.1)
    raise TimeoutError(open("server.log").read()[-2_000:])


def sign_in(email):
    person = Person()
    person.call("account/sign_in", email=email, password=PASSWORD)
    return person


def invite(admin, email):
    """With SMTP=log the server logs each email, so the link is read from there."""
    start = os.path.getsize("server.log")
    admin.call("people/invite", name=email.split("@")[0], email=email, role="maker")
    link = wait_for(lambda: re.search(rb"/reset#([\w-]+)", open("server.log", "rb").read()[start:]))
    Person().call("reset/set_password", code=link[1].decode(), password=PASSWORD)
    return sign_in(email)


def give(admin, maker, maker_id, message, when="straight_away"):
    details = {"title": "Harbour", "medium": "painting", "description": "d" * 500, "shelf": "B"}
    piece_id = admin.call("pieces/add", details=details, maker_id=maker_id)
    first = {"name": "Ann", "email": "ann@example.com", "message": message}
    second = {"name": "Bo", "email": "bo@example.com", "message": message}
    wishes = {"first": first, "second": second, "when": when}
    maker.call("wishes/save", id=piece_id, seen="no_wishes", identities={}, change={"now": wishes})
    return piece_id


def give_by_post(admin, maker, maker_id, message):
    """Offers a piece to two people with no email, each with the longest details."""
    details = {"title": "Jug", "medium": "pottery", "description": "", "shelf": "B"}
    piece_id = admin.call("pieces/add", details=details, maker_id=maker_id)
    reach = {"phone": "\N{TULIP}" * 40, "postal_address": "\N{TULIP}" * 300, "message": message}
    wishes = {"first": {"name": "Al", **reach}, "second": {"name": "Di", **reach}}
    change = {"now": {**wishes, "when": "straight_away"}}
    maker.call("wishes/save", id=piece_id, seen="no_wishes", identities={}, change=change)
    return piece_id


def standing(admin, piece_id):
    return admin.call("pieces/one", id=piece_id)["standing"]


def go_between(admin, maker, maker_id):
    piece_id = give_by_post(admin, maker, maker_id, LONGEST_MESSAGE)
    mark = maker.call("wishes/one", id=piece_id)["envelopes"][0]["mark"]
    assert maker.call("envelopes/sheet", id=piece_id, mark_or_id=mark)["message"] == LONGEST_MESSAGE
    maker.call("envelopes/set_sealed", id=piece_id, seen_mark=mark, is_sealed=True)
    admin.call("go_between/decline", id=piece_id, seen=standing(admin, piece_id))

    # One time is canceled with every piece booked for it.
    day = datetime.date.today() + datetime.timedelta(days=7)
    admin.call("times/add", date=day.isoformat(), until="16:00", weeks=1, **{"from": "14:00"})
    change = {"was": {}, "now": {"time_id": admin.call("times/schedule")["times"][0]["id"]}}
    for piece_id in [piece_id] + [give_by_post(admin, maker, maker_id, "Hi") for _ in range(BY_POST - 1)]:
        admin.call("go_between/accept", id=piece_id, seen=standing(admin, piece_id))
        admin.call("go_between/book", id=piece_id, seen=standing(admin, piece_id), change=change)
    admin.call("times/cancel", seen=admin.call("times/schedule")["times"][0])


def fill_the_art_room():
    admin = sign_in("admin@example.com")
    may, ann = invite(admin, "may@example.com"), invite(admin, "ann@example.com")
    may_id = next(maker["id"] for maker in admin.call("pieces/makers") if maker["name"] == "may")

    piece_id = give(admin, may, may_id, LONGEST_MESSAGE)
    admin.upload(piece_id, LARGEST_PHOTO)
    assert ann.call("offers/one", id=piece_id)["message"] == LONGEST_MESSAGE
    assert ann.request(f"/photos/{piece_id}?v=1") == LARGEST_PHOTO

    # An edit sends both messages as they were, as well as both as they are.
    shown = may.call("wishes/one", id=piece_id)
    change = {"was": shown["wishes"], "now": shown["wishes"]}
    seen = shown["piece"]["standing"]
    may.call("wishes/save", id=piece_id, seen=seen, identities={}, change=change)

    # Someone else, with the longest name, takes the first choice's place.
    first = {**shown["wishes"]["first"], "name": "\N{TULIP}" * 100}
    change["now"] = {**shown["wishes"], "first": first}
    identities = {"first": "someone_else"}
    may.call("wishes/save", id=piece_id, seen=seen, identities=identities, change=change)
    assert ann.call("offers/one", id=piece_id)["offer"]["recipient"] == first["name"]

    tomorrow = datetime.date.fromisoformat(shown["today"]) + datetime.timedelta(days=1)
    for _ in range(PIECES - 1):
        give(admin, may, may_id, "With love.", when={"later": tomorrow.isoformat()})
    go_between(admin, may, may_id)


def look_people_up(admin):
    started = time.monotonic()
    found = admin.call("lookup/find", typed="ANN@")
    print(f"A lookup that matches {PIECES} pieces took {time.monotonic() - started:.2f} s.")
    assert [line["piece"]["number"] for line in found["lines"]] == list(range(PIECES, PIECES - 50, -1))
    assert found["more"] == PIECES - 50
    assert admin.call("lookup/find", typed="al")["more"] == BY_POST - 50
    for typed in ["bo@", "5550101", "\N{TULIP}" * 300]:
        assert admin.call("lookup/find", typed=typed) == {"lines": [], "more": 0}
    assert admin.call("lookup/find", typed="5550101" * 10_000) is None
    log = open("server.log").read()
    assert "ANN@" not in log and "5550101" not in log


def offer_again(admin, piece_ids):
    """Takes back each accepted piece, and offers it to the same person."""
    may = sign_in("may@example.com")
    for when in ["not_yet", "straight_away"]:
        for piece_id in piece_ids:
            shown = may.call("wishes/one", id=piece_id)
            name, recipient_id = shown["wishes"]["first"]["name"], shown["named"][0]["id"]
            known = {"name": name, "has_email": False, "handle": name.lower()}
            notes = [{"part": "message", "to": {"known": known, "id": recipient_id}}]
            first = {**shown["wishes"]["first"], "typed_for": notes}
            change = {"was": shown["wishes"], "now": {**shown["wishes"], "first": first, "when": when}}
            may.call("wishes/save", id=piece_id, seen=shown["piece"]["standing"], identities={}, change=change)

    started = time.monotonic()
    entries = admin.call("to_contact/list")
    print(f"Listing {BY_POST} pieces that are offered again took {time.monotonic() - started:.2f} s.")
    assert [entry["news"] for entry in entries] == ["offer_after_take_back"] * BY_POST
    admin.call("to_contact/tick", seen=entries[0])
    admin.call("go_between/decline", id=entries[1]["piece_id"], seen=standing(admin, entries[1]["piece_id"]))
    assert [entry for entry in admin.call("to_contact/list") if entry["news"] != "offer"] == entries[2:]


def check_that_all_are_offered(admin):
    started = time.monotonic()
    groups = [(group["task"], len(group["pieces"])) for group in admin.call("today/agenda")["groups"]]
    print(f"Today's list of {PIECES + BY_POST} pieces took {time.monotonic() - started:.2f} s.")
    assert groups == [("arrange_a_time", BY_POST), ("await_an_answer", PIECES)]


def tick_a_canceled_time(admin):
    """Returns the ids of all the pieces whose time was canceled."""
    started = time.monotonic()
    entries = admin.call("to_contact/list")
    print(f"Listing {BY_POST} canceled times took {time.monotonic() - started:.2f} s.")
    assert len(entries) == BY_POST
    admin.call("to_contact/tick", seen=entries[0])
    assert admin.call("to_contact/list") == entries[1:]
    return [entry["piece_id"] for entry in entries]


def lock_ann_out(admin):
    [ann] = [person for person in admin.call("people/list") if person["name"] == "ann"]
    admin.call("people/set_disabled", id=ann["id"], is_disabled=True)
    assert [person["id"] for person in admin.call("people/locked_out")] == [ann["id"]]


def work_through_a_day():
    admin = sign_in("admin@example.com")
    check_that_all_are_offered(admin)
    canceled = tick_a_canceled_time(admin)
    look_people_up(admin)
    offer_again(admin, canceled)
    lock_ann_out(admin)


@contextlib.contextmanager
def serving(zone):
    settings = {**os.environ, "ADMIN_EMAIL": "admin@example.com", "ADMIN_PASSWORD": PASSWORD}
    settings.update(SMTP="log", TZ=zone)
    with open("server.log", "w") as log:
        server = subprocess.Popen([os.environ["PROGRAM"]], env=settings, stdout=log, stderr=log)
    try:
        wait_for(lambda: Person().request("/healthz") is not None)
        yield
    finally:
        server.terminate()
        server.wait()


if __name__ == "__main__":
    # The second zone is 26 hours ahead, so the first one's tomorrow has always begun there.
    with serving("WEST12"):
        fill_the_art_room()
    with serving("EAST-14"):
        work_through_a_day()
