#!/usr/bin/env python3
"""Runs the largest rounds through the built server, and checks the cutting lists against the spec.

PROGRAM is the server, and it listens at URL.
"""
import collections
import itertools
import json
import os
import random
import subprocess
import time
import urllib.request

TOP, BOTTOM = 13_000_000, 15_000_000
PASSWORD = "a long password"


def start():
    settings = dict(os.environ, CURATOR_NAME="keeper", CURATOR_PASSWORD=PASSWORD)
    server = subprocess.Popen([os.environ["PROGRAM"]], env=settings, stdout=subprocess.PIPE)
    assert server.stdout.readline(), "the server didn't start"
    return server


def call(token, method, path, body=None):
    headers = {"content-type": "application/json"}
    if token:
        headers["authorization"] = f"Bearer {token}"
    data = None if body is None else json.dumps(body).encode()
    request = urllib.request.Request(os.environ["URL"] + path, data, headers, method=method)
    with urllib.request.urlopen(request, timeout=600) as reply:
        return json.loads(reply.read() or "null")


def survey(rng, width):
    def stretch(longest):
        top = rng.randrange(TOP, BOTTOM - longest)
        return {"top_mm": top, "bottom_mm": top + rng.randint(1, longest)}

    return {
        "top_mm": TOP,
        "bottom_mm": BOTTOM,
        "width_mm": width,
        "reserve_mm": width // 2,
        "missing": [stretch(30) for _ in range(5000)],
        "earlier_samples": [dict(stretch(200), width_mm=rng.randint(1, 20)) for _ in range(5000)],
    }


def crowded(rng):
    """Every series crosses the middle of the core, so most samples need a search."""
    length = rng.choice([5, 10, 20, 50])
    spacing = max(length, rng.choice([10, 20, 50, 100, 200]))
    return {
        "depth_mm": (TOP + BOTTOM) // 2 - rng.randrange(500 * spacing),
        "spacing_mm": spacing,
        "count": 500,
        "minimum": rng.randint(1, 300),
        "length_mm": length,
        "width_mm": rng.choice([5, 10, 15, 20, 33]),
        "tolerance_mm": rng.choice([0, 5, 10, 20, 50]),
    }


def sprawling(rng):
    """Every series runs the core's length with the widest tolerance, so most samples are granted."""
    return {
        "depth_mm": TOP + rng.randrange(2000),
        "spacing_mm": 3990,
        "count": 500,
        "minimum": rng.randint(1, 100),
        "length_mm": rng.choice([100, 200, 300, 2000]),
        "width_mm": rng.randint(1, 20),
        "tolerance_mm": 2000,
    }


def touching(rng):
    """Every series is an unbroken row from the middle of the core, which may slide by its own length."""
    return {
        "depth_mm": (TOP + BOTTOM) // 2,
        "spacing_mm": 4,
        "count": 500,
        "minimum": rng.randint(1, 500),
        "length_mm": 4,
        "width_mm": 2,
        "tolerance_mm": 2000,
    }


def totals(stretches):
    """The width that the stretches cover at each millimeter."""
    steps = [0] * (BOTTOM - TOP + 1)
    for stretch in stretches:
        assert TOP <= stretch["top_mm"] < stretch["bottom_mm"] <= BOTTOM
        steps[stretch["top_mm"] - TOP] += stretch.get("width_mm", 1)
        steps[stretch["bottom_mm"] - TOP] -= stretch.get("width_mm", 1)
    return itertools.accumulate(steps)


def check(core, proposals, cuts):
    assert cuts, "nothing was granted"
    layers = zip(totals(cuts), totals(core["missing"]), totals(core["earlier_samples"]))
    for taken, missing, earlier in layers:
        if taken:
            assert not missing and core["width_mm"] - earlier - taken >= core["reserve_mm"]

    for cut in cuts:
        series = proposals[cut["proposal"]]
        wanted = series["depth_mm"] + (cut["sample"] - 1) * series["spacing_mm"]
        assert abs(cut["top_mm"] - wanted) <= series["tolerance_mm"]
        assert cut["bottom_mm"] - cut["top_mm"] == series["length_mm"]
        assert cut["width_mm"] == series["width_mm"] and "conflict" not in cut

    for proposal, count in collections.Counter(cut["proposal"] for cut in cuts).items():
        assert count >= proposals[proposal]["minimum"]


def check_marks(core, proposals, cuts, results):
    """Checks the conflicts on a cutting list and in the results, under a later survey."""
    layers = zip(totals(cuts), totals(core["earlier_samples"]))
    spare = core["width_mm"] - core["reserve_mm"]
    overcut = bytes(taken + earlier > spare for taken, earlier in layers)
    missing = bytes(count > 0 for count in totals(core["missing"]))

    def own_conflict(cut):
        if cut["state"] == "sawn":
            return None
        rock = slice(cut["top_mm"] - TOP, cut["bottom_mm"] - TOP)
        if 1 in missing[rock]:
            return "missing_rock"
        return "archive_reserve" if 1 in overcut[rock] else None

    sound = collections.Counter(cut["proposal"] for cut in cuts if not own_conflict(cut))
    for cut in cuts:
        is_short = sound[cut["proposal"]] < proposals[cut["proposal"]]["minimum"]
        is_short = is_short and cut["state"] == "pending"
        expected = own_conflict(cut) or ("below_minimum" if is_short else None)
        sample = results[cut["proposal"]]["samples"][cut["sample"] - 1]
        assert cut.get("conflict") == sample.get("conflict") == expected

    kinds = collections.Counter(cut.get("conflict") for cut in cuts)
    assert len(kinds) == 4, f"a kind of mark wasn't tried: {kinds}"


def finish_some(curator, path, proposals, cuts, rng):
    """Saws, cancels, restores and again cancels as many cuts as a request takes."""
    counts = collections.Counter(cut["proposal"] for cut in cuts)
    shuffled = rng.sample(cuts, len(cuts))
    sawn, cancelled = shuffled[:1000], []
    for cut in shuffled[1000:]:
        proposal = cut["proposal"]
        if len(cancelled) < 1000 and counts[proposal] > proposals[proposal]["minimum"]:
            counts[proposal] -= 1
            cancelled.append(cut)

    for action, state, batch in [
        ("saw", "sawn", sawn),
        ("cancel", "cancelled", cancelled),
        ("restore", "pending", cancelled),
        ("cancel", "cancelled", cancelled),
    ]:
        named = [{key: cut[key] for key in ["proposal", "sample", "top_mm"]} for cut in batch]
        assert len(named) == 1000
        began = time.monotonic()
        call(curator, "POST", f"{path}/cuts/{action}", {"cuts": named})
        print(f"{action}: {len(named)} cuts in {time.monotonic() - began:.2f} s")
        for cut in batch:
            cut["state"] = state

        listed = call(curator, "GET", f"{path}/cutting-list")["cuts"]
        assert listed == [cut for cut in cuts if cut["state"] != "cancelled"]


def check_moves(proposals, earlier, later, count):
    """Checks that just `count` cuts moved, from spoiled rock to sound, on their terms."""
    places = {(cut["proposal"], cut["sample"]): cut for cut in earlier}
    assert len(later) == len(places)
    bottoms, moved = {}, 0
    for cut in sorted(later, key=lambda cut: (cut["proposal"], cut["sample"])):
        was, series = places[cut["proposal"], cut["sample"]], proposals[cut["proposal"]]
        wanted = series["depth_mm"] + (cut["sample"] - 1) * series["spacing_mm"]
        assert abs(cut["top_mm"] - wanted) <= series["tolerance_mm"]
        assert cut["top_mm"] >= bottoms.get(cut["proposal"], 0) and cut["state"] == was["state"]
        bottoms[cut["proposal"]] = cut["bottom_mm"]
        if cut["top_mm"] != was["top_mm"]:
            assert was["conflict"] in ["missing_rock", "archive_reserve"]
            assert cut["original_top_mm"] == was["top_mm"] and "conflict" not in cut
            moved += 1
        elif "conflict" not in was:
            assert cut == was
    assert moved == count > 0


def check_available(core, cuts, stretches):
    """Checks that the rock that's taken is just what's on the cutting list."""
    layers = zip(*map(totals, [stretches, cuts, core["missing"], core["earlier_samples"]]))
    spare = core["width_mm"] - core["reserve_mm"]
    assert stretches[0]["top_mm"] == TOP and stretches[-1]["bottom_mm"] == BOTTOM
    for width, taken, missing, earlier in itertools.islice(layers, BOTTOM - TOP):
        assert width == (0 if missing else max(spare - taken - earlier, 0))


def close_round(curator, researchers, core, draw, rng):
    """Returns the core's id, the full round's path, its series by proposal, and closing's seconds."""
    core_id = call(curator, "POST", "/cores", {"name": draw.__name__, "survey": core})["id"]
    path = "/rounds/" + call(curator, "POST", "/rounds", {"core": core_id, "title": "All"})["id"]
    proposals = {}
    for author in researchers * 10:
        body = {"title": "t" * 200, "purpose": "p" * 4000, "series": draw(rng)}
        proposals[call(author, "POST", f"{path}/proposals", body)["id"]] = body["series"]

    call(curator, "POST", f"{path}/review")
    call(curator, "PUT", f"{path}/reviewers/keeper")
    for proposal in call(curator, "GET", f"{path}/proposals")["proposals"]:
        grade = {"grade": rng.randint(1, 10)}
        call(curator, "PUT", f"{path}/proposals/{proposal['id']}/grade", grade)

    began = time.monotonic()
    call(curator, "POST", f"{path}/close")
    return core_id, path, proposals, time.monotonic() - began


def run_round(curator, researchers, draw, width):
    """Returns the path of the cutting list, and the list."""
    rng = random.Random(1)
    core = survey(rng, width)
    core_id, path, proposals, seconds = close_round(curator, researchers, core, draw, rng)
    cuts = call(curator, "GET", f"{path}/cutting-list")["cuts"]
    print(f"{draw.__name__}: {len(cuts)} cuts, closed in {seconds:.1f} s")
    check(core, proposals, cuts)
    finish_some(curator, path, proposals, cuts, rng)

    # So little is left that even some of the longest series fall short.
    later = survey(rng, width)
    later["missing"][0] = {"top_mm": TOP, "bottom_mm": TOP + 800_000}
    later["missing"][1] = {"top_mm": BOTTOM - 800_000, "bottom_mm": BOTTOM}
    later["earlier_samples"][0] = {"top_mm": TOP, "bottom_mm": TOP + 950_000, "width_mm": width}
    call(curator, "PUT", f"/cores/{core_id}", {"name": "Again", "revision": 1, "survey": later})

    def read_cuts():
        cuts = call(curator, "GET", f"{path}/cutting-list")["cuts"]
        results = {id: call(curator, "GET", f"{path}/proposals/{id}/result") for id in proposals}
        check_marks(later, proposals, cuts, results)
        assert sum(result["granted"] for result in results.values()) == len(cuts)
        return cuts

    spoiled = read_cuts()
    began = time.monotonic()
    moved = call(curator, "POST", f"{path}/cuts/relocate")["moved"]
    relocating = time.monotonic() - began
    print(f"{draw.__name__}: {moved} cuts relocated in {relocating:.1f} s")
    assert relocating <= seconds, "relocating took longer than closing"
    cuts = read_cuts()
    check_moves(proposals, spoiled, cuts, moved)
    check_available(later, cuts, call(curator, "GET", f"/cores/{core_id}/available")["stretches"])
    return f"{path}/cutting-list", cuts


def slide_round(curator, researchers):
    """Spoils all 100,000 cuts of a round, so that each row has to move up whole."""
    rng = random.Random(1)
    core = dict(survey(rng, 1000), missing=[], earlier_samples=[])
    core_id, path, proposals, seconds = close_round(curator, researchers, core, touching, rng)
    core["missing"] = [{"top_mm": (TOP + BOTTOM) // 2, "bottom_mm": BOTTOM}]
    call(curator, "PUT", f"/cores/{core_id}", {"name": "Again", "revision": 1, "survey": core})
    spoiled = call(curator, "GET", f"{path}/cutting-list")["cuts"]
    began = time.monotonic()
    call(curator, "POST", f"{path}/cuts/relocate")
    # Both take about a tenth of a second, which is too short to compare on a busy machine.
    print(f"touching: closed in {seconds:.2f} s, relocated in {time.monotonic() - began:.2f} s")
    cuts = call(curator, "GET", f"{path}/cutting-list")["cuts"]
    check(core, proposals, cuts)
    check_moves(proposals, spoiled, cuts, 100_000)
    return f"{path}/cutting-list", cuts


def main():
    server = start()
    try:
        curator = call(None, "POST", "/login", {"name": "keeper", "password": PASSWORD})["token"]
        researchers = []
        for number in range(20):
            login = {"name": f"researcher{number}", "password": PASSWORD}
            researchers.append(call(None, "POST", "/join", login)["token"])
            call(curator, "PUT", f"/researchers/{login['name']}")

        lists = [
            run_round(curator, researchers, crowded, 66),
            run_round(curator, researchers, sprawling, 1000),
            slide_round(curator, researchers),
        ]

        server.kill()
        server.wait()
        server = start()
        for path, cuts in lists:
            assert call(curator, "GET", path)["cuts"] == cuts, "a list changed in the crash"

        server.terminate()
        assert server.wait(30) == 0, "the server didn't stop cleanly"
    finally:
        server.kill()


main()
