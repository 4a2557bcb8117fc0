#!/usr/bin/env python3
"""Runs the built program, $PROGRAM, on real folders. It starts in an empty one."""
import datetime
import json
import os
import resource
import shutil
import signal
import subprocess
import time

PROGRAM = os.environ["PROGRAM"]


def make(book, paths):
    """Makes a book in which each track holds its own position, so that it can be followed."""
    for position, path in enumerate(paths):
        full = os.path.join(book, path)
        os.makedirs(os.path.dirname(full), exist_ok=True)
        with open(full, "w") as track:
            track.write(str(position))


def run(*arguments, exit_code):
    result = subprocess.run([PROGRAM, *arguments], capture_output=True, timeout=50)
    assert result.returncode == exit_code, result
    return result.stdout.decode()


def survey(*arguments, exit_code):
    return json.loads(run("--json", *arguments, exit_code=exit_code))


def snapshot():
    return subprocess.check_output(["find", ".", "-printf", r"%p %y %s %m %T@ %C@\n"])


def test_listing_order_is_the_kernels():
    intended = [f"{number:02}.mp3" for number in range(1, 41)]
    make("listed", intended[::2] + intended[1::2])
    listed = os.listdir("listed")
    wrong = [at for at in range(40) if listed[at] != intended[at]]

    found = survey("-p", "listing", "listed", exit_code=1 if wrong else 0)
    jumps = [{"position": at, "plays": listed[at], "instead_of": intended[at]} for at in wrong]
    assert found["players"][0].get("first_wrong_jump") == (jumps[0] if jumps else None)
    assert found["renames"] == []
    with open("/proc/self/mounts") as mounts:
        assert found["file_system"] in [line.split()[2] for line in mounts]


def test_renames_satisfy_other_sorters():
    discs = [f"Disc {disc}/Track {track}.mp3" for disc in range(1, 12) for track in range(1, 12)]
    intended = ["Prologue.mp3"] + discs + ["Epilogue.mp3"]
    make("discs", intended)
    found = survey("discs", exit_code=1)
    assert found["order"] == intended

    for rename in found["renames"]:
        assert not os.path.exists(f"discs/{rename['to']}")
        os.rename(f"discs/{rename['from']}", f"discs/{rename['to']}")
    for disc in range(1, 12):
        os.rmdir(f"discs/Disc {disc}")

    for flag in ["-s", "-f", "-n", "-V"]:
        names = subprocess.check_output(
            ["sort", flag],
            input="\n".join(os.listdir("discs")),
            text=True,
            env={**os.environ, "LC_ALL": "C"},
        ).splitlines()
        assert [int(open(f"discs/{name}").read()) for name in names] == list(range(len(intended)))

    run("-p", "spelling", "-p", "caseless-spelling", "-p", "number", "discs", exit_code=0)


def test_odd_entries_are_reported_and_left_alone():
    make(b"odd", [b"One - caf\xe9.mp3", b"Two - \x1b[2J\n.mp3", b"Three - \xff/1.mp3"])
    make(b"odd", [b"Prologue.mp3", b".\xfe.mp3"])
    os.mkfifo("odd/4.mp3")
    os.symlink(".", "odd/loop")
    os.symlink("/", "odd/outside")

    before = snapshot()
    report = run("odd", exit_code=1)
    assert snapshot() == before
    for expected in [
        r"One - caf\xe9.mp3",
        r"03 - Two - _[2J_.mp3",
        r"Three - \xff/1.mp3",
        r'Hidden track: ".\xfe.mp3"',
        'Not a file: "4.mp3"',
        'Link: "loop"',
        'Link: "outside"',
    ]:
        assert expected in report, (expected, report)
    assert "\x1b" not in report

    run("odd/4.mp3", exit_code=2)


def test_a_lost_report_is_an_error():
    make("lost", ["2.mp3"])
    with open("/dev/full", "w") as full:
        result = subprocess.run([PROGRAM, "lost"], stdout=full, stderr=subprocess.PIPE)
    assert result.returncode == 2 and b"the report is incomplete" in result.stderr, result


def test_a_large_book_and_a_large_library():
    intended = [f"CD{disc}/Chapter {n}.mp3" for disc in range(1, 11) for n in range(1, 1001)]
    make("long", intended)
    assert survey("long", exit_code=1)["order"] == intended

    for book in range(500):
        make(f"library/{book}", [f"{number}.mp3" for number in range(1, 21)])
    lines = run("--json", "--library", "library", exit_code=1).splitlines()
    assert [json.loads(line)["book"] for line in lines] == [f"library/{n}" for n in range(500)]


def test_a_large_book_with_its_discs_named_last():
    by_disc = [f"Track {n} Disc {disc}.mp3" for disc in range(1, 11) for n in range(1, 1001)]
    by_track = [f"Track {n} Disc {disc}.mp3" for n in range(1, 1001) for disc in range(1, 11)]
    make("ripped", by_disc)
    assert survey("ripped", exit_code=3)["competing_orders"] == [
        {"reading": "likeliest", "order": by_track},
        {"reading": "discs_first", "order": by_disc},
    ]


def test_a_large_book_on_tapes_that_lack_sides():
    sides = [(tape, side) for tape in range(1, 5001) for side in "AB" if side == "A" or tape % 2]
    intended = [f"Side {side} Tape {tape}.mp3" for tape, side in sides]
    make("taped", intended + ["Epilogue.mp3.part"])
    found = survey("taped", exit_code=1)
    assert found["order"] == intended
    assert found["strays"] == [{"kind": "possible_track", "path": "Epilogue.mp3.part"}]
    assert found["missing"] == [
        {"position": position, "unit": "side", "first": 2, "last": 2}
        for position in range(3, len(intended), 3)
    ]


def test_large_books_in_parts_and_by_date():
    parts = [(n, part) for n in range(1, 5001) for part in (1, 2) if part == 1 or n % 2]
    intended = [f"Chapter {n} Part {part} of 2.mp3" for n, part in parts]
    make("serial", intended)
    found = survey("serial", exit_code=1)
    assert found["order"] == intended
    assert found["missing"] == [
        {"position": position, "unit": "part", "first": 2, "last": 2}
        for position in range(3, len(intended) + 1, 3)
    ]

    days = [datetime.date(1900, 1, 1) + datetime.timedelta(weeks=n) for n in range(10_000)]
    intended = [f"Platform 9¾ {day.year}.{day.month}.{day.day}.mp3" for day in days]
    make("weekly", intended)
    found = survey("-p", "number", "weekly", exit_code=0)
    assert found["order"] == intended


def files_in(folder):
    return {name: open(os.path.join(folder, name), "rb").read() for name in os.listdir(folder)}


def test_a_copy_is_judged_by_the_kernels_listing():
    make("Toad: Tales", [f"{number}.mp3" for number in range(1, 41)])
    names = [f"{number:02}.mp3" for number in range(1, 41)]
    os.mkdir("card")
    for outcome in ["copied", "already_there"]:
        arguments = [PROGRAM, "--json", "--copy-to=../card", "."]
        result = subprocess.run(arguments, cwd="Toad: Tales", capture_output=True, timeout=50)
        found = json.loads(result.stdout)
        listed = os.listdir("card/Toad_ Tales")
        wrong = [at for at in range(40) if listed[at] != names[at]]
        jumps = [{"position": at, "plays": listed[at], "instead_of": names[at]} for at in wrong]
        assert found["copy"] == outcome
        assert found.get("copy_wrong_jump") == (jumps[0] if jumps else None)
        assert result.returncode == (1 if jumps else 0)

    assert files_in("card/Toad_ Tales") == {name: b"%d" % at for at, name in enumerate(names)}


def test_odd_names_are_given_an_order_and_copied():
    paths = [b"caf\xe9/b.mp3", b"a?.mp3"]
    make(b"Caf\xe9.", paths)
    with open(b"Caf\xe9./playorder.txt", "wb") as order:
        order.write(b"\n".join(paths))
    os.mkdir("odd card")
    run("-p", "number", "--copy-to", "odd card", b"Caf\xe9.", exit_code=0)
    assert files_in("odd card/Caf__") == {
        "01 - caf_ - b.mp3": b"0",
        "02 - a_.mp3": b"1",
        "playorder.txt": b"01 - caf_ - b.mp3\n02 - a_.mp3\n",
    }


def test_odd_names_are_kept_and_the_card_agrees():
    mark, longest = "\ufeff", "語" * 83 + "ab.mp3"
    books = {
        "marked": ([f"{mark}a.mp3", f"{mark}b.mp3"], [f"{mark}a.mp3", f"{mark}b.mp3"]),
        "latin": (["b/caf\udce9.mp3", "a/d?.mp3"], ["caf_.mp3", "d_.mp3"]),
        "long": ([" a.mp3", "-b.mp3", longest], [" a.mp3", "-b.mp3", longest]),
    }
    os.mkdir("kept card")
    for book, (paths, names) in books.items():
        make(f"kept/{book}", paths)
        with open(f"kept/{book}/playorder.txt", "wb") as order:
            order.write(os.fsencode(mark + "\n".join(paths)))
        for outcome in ["copied", "already_there"]:
            arguments = ["-p", "number", "--keep-names", "--copy-to", "kept card", f"kept/{book}"]
            found = survey(*arguments, exit_code=0)
            assert (found["copy"], found["names_kept"]) == (outcome, True)

        copied = files_in(f"kept card/{book}")
        del copied["playorder.txt"]
        assert copied == {name: b"%d" % at for at, name in enumerate(names)}
        sorts = ["-p", "spelling", "-p", "caseless-spelling", "-p", "number"]
        assert survey(*sorts, f"kept card/{book}", exit_code=0)["order"] == names


def test_a_large_book_keeps_its_names_unless_its_last_is_out_of_place():
    names = [f"Chapter {number:04}.mp3" for number in range(1, 2001)]
    make("padded", names)
    make("closed", names + ["Afterword.mp3"])
    os.mkdir("large card")
    arguments = ["-p", "number", "--keep-names", "--copy-to", "large card"]
    assert survey(*arguments, "padded", exit_code=0)["names_kept"] is True
    assert files_in("large card/padded") == files_in("padded")
    assert survey(*arguments, "closed", exit_code=0)["names_kept"] is False
    assert files_in("large card/closed") == {
        f"{at + 1:04} - {name}": b"%d" % at for at, name in enumerate(names + ["Afterword.mp3"])
    }


def test_a_card_inside_a_book_is_refused_through_a_link():
    make("nest", ["1.mp3", "inner/notes.txt"])
    os.symlink("nest/inner", "link to inner")
    os.symlink("nest", "link to nest")
    before = snapshot()
    for card, book in [("link to inner", "nest"), ("nest/inner", "link to nest"), ("nest", ".")]:
        assert run("--copy-to", card, book, exit_code=2) == ""
    assert snapshot() == before


def test_a_failed_write_removes_its_book_and_the_others_go_on():
    make("mixed", ["A/1.mp3", "A/2.mp3", "B/1.mp3"])
    os.truncate("mixed/A/2.mp3", 1 << 20)
    os.mkdir("small card")
    result = subprocess.run(
        [PROGRAM, "--library", "--copy-to", "small card", "mixed"],
        capture_output=True,
        timeout=50,
        preexec_fn=lambda: resource.setrlimit(resource.RLIMIT_FSIZE, (1 << 16, 1 << 16)),
    )
    assert result.returncode == 2 and result.stdout.startswith(b"mixed/B: ready"), result
    assert os.listdir("small card") == ["B"]


def test_a_large_copy_is_killed_and_then_made_by_two_runs_at_once():
    make("big", [f"{number}.mp3" for number in range(1, 2001)])
    with open("big/2000.mp3", "wb") as track:
        track.write(os.urandom(20 << 20))
    whole = {name.zfill(8): sound for name, sound in files_in("big").items()}
    os.mkdir("busy card")
    arguments = [PROGRAM, "--json", "-p", "number", "--copy-to", "busy card", "big"]

    killed = subprocess.Popen(arguments, stdout=subprocess.DEVNULL)
    while killed.poll() is None and not os.listdir("busy card"):
        time.sleep(0.001)
    killed.kill()
    killed.wait()
    left = os.listdir("busy card")
    assert left == [".playorder-unfinished"] or files_in("busy card/big") == whole

    runs = [subprocess.Popen(arguments, stdout=subprocess.PIPE) for _ in range(2)]
    outcomes = sorted(json.loads(each.communicate(timeout=50)[0])["copy"] for each in runs)
    assert outcomes == ["already_there", "already_there" if left == ["big"] else "copied"]
    assert os.listdir("busy card") == ["big"] and files_in("busy card/big") == whole


LARGE = 64 << 20


def copy_and_interfere(interfere):
    """Copies "Book" and "Other" to "stick", and stops to interfere partway through Book's "2"."""
    second = "stick/.playorder-unfinished/02.mp3"
    for _ in range(20):
        for folder in ["Book", "stick"]:
            shutil.rmtree(folder, ignore_errors=True)
        make("Book", ["1.mp3", "2.mp3", "3.mp3", "4.mp3"])
        make("Other", ["1.mp3"])
        with open("Book/2.mp3", "wb") as track:
            track.write(b"2" * LARGE)
        os.mkdir("stick")

        arguments = [PROGRAM, "-p", "number", "--copy-to", "stick", "Book", "Other"]
        copying = subprocess.Popen(arguments, stdout=subprocess.PIPE, stderr=subprocess.PIPE)
        while copying.poll() is None and size_of(second) < 1 << 20:
            pass
        copying.send_signal(signal.SIGSTOP)
        if copying.returncode is None:
            os.waitid(os.P_PID, copying.pid, os.WSTOPPED | os.WEXITED | os.WNOWAIT)
        is_in_time = 0 < size_of(second) < LARGE
        if is_in_time:
            interfere()
        copying.send_signal(signal.SIGCONT)
        stdout, stderr = copying.communicate(timeout=50)
        if is_in_time:
            return copying.returncode, stdout.decode(), stderr.decode()
    raise AssertionError("the copy was never stopped in time")


def size_of(path):
    try:
        return os.path.getsize(path)
    except FileNotFoundError:
        return 0


def expect_only_book_to_fail(interfere, named):
    result = exit_code, stdout, stderr = copy_and_interfere(interfere)
    assert exit_code == 2 and stdout.startswith("Other: ready"), result
    assert stderr.startswith(f'playorder: copying "Book": "{named}": '), result
    assert os.listdir("stick") == ["Other"]


def exchange(first, second):
    os.rename(first, "spare")
    os.rename(second, first)
    os.rename("spare", second)


def test_a_track_that_changes_before_its_turn_fails_its_book():
    expect_only_book_to_fail(lambda: exchange("Book/1.mp3", "Book/3.mp3"), "Book/3.mp3")
    expect_only_book_to_fail(lambda: os.truncate("Book/3.mp3", 0), "Book/3.mp3")


def test_a_copy_that_loses_a_file_or_some_of_one_is_never_named():
    first, second = "stick/.playorder-unfinished/01.mp3", "stick/.playorder-unfinished/02.mp3"
    expect_only_book_to_fail(lambda: os.remove(first), first)
    expect_only_book_to_fail(lambda: os.truncate(first, 0), first)
    expect_only_book_to_fail(lambda: os.truncate(second, 10), second)


def test_playing_a_track_is_no_change():
    assert copy_and_interfere(lambda: files_in("Book"))[0] == 0
    assert files_in("stick/Book") == {f"0{name}": sound for name, sound in files_in("Book").items()}


# This has to stay last. It runs each test above, in the order that they're written.
for name, test in list(globals().items()):
    if name.startswith("test_"):
        test()
