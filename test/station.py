#!/usr/bin/env python3
"""Runs the built demo station against a real socket and a real drop folder."""
import itertools
import os
import pathlib
import shutil
import socket
import subprocess
import sys
import tempfile
import threading
import time

sys.dont_write_bytecode = True
sys.path.insert(0, "demo")
from feeder_host import line_of, serve

work = tempfile.TemporaryDirectory()
program = f"{work.name}/station"

# Tests name their own files with one digit.
scan_numbers = itertools.count(10)

# tests/bench.tests has the same sheet and labels. Both slots take the same parts, so a scan that's
# left from one would release the other.
TWIN_SHEET = "slot,feeder,part,alternates\n1,F-1,R10K,R10K-B\n2,F-2,R10K,R10K-B\n"
A1, B1, C1 = "R10K;A1;5000;84", "R10K-B;B1;5000;47", "R10K;C1;5000;42"

# These are for the slots of demo/setup.csv.
RESISTOR, CAPACITOR = line_of("R10K", "A1", "5000"), line_of("C100N", "D1", "4000")

NOT_SCANNED = "scan the reel's label first"
UNREADABLE = "the scans can't be read"
UNIDENTIFIED = "the feeder can't be identified"
TOO_LATE = f"{UNIDENTIFIED}: the host didn't reply in time"


class Station:
    def __init__(self, sheet, scans, feeders, *options):
        self.scans = scans
        self.listener = socket.create_server(("127.0.0.1", 0))
        threading.Thread(target=serve, args=(self.listener, feeders), daemon=True).start()
        port = str(self.listener.getsockname()[1])
        self.process = subprocess.Popen(
            [program, sheet, scans, "--port", port, *options],
            stdin=subprocess.PIPE, stdout=subprocess.PIPE, text=True, bufsize=1)
        self.status = self.read_line()

    def read_line(self):
        return self.process.stdout.readline().rstrip("\n")

    def expect(self, label, command, answer):
        if label:
            scan(self.scans, label)
        print(command, file=self.process.stdin)
        got, self.status = self.read_line(), self.read_line()
        assert got.startswith(answer), f"{command}: {got}"

    def expect_lines(self, command, *lines):
        print(command, file=self.process.stdin)
        for line in lines:
            got = self.read_line()
            assert got == line, f"{command}: {got}"

    def finish(self):
        self.process.stdin.close()
        return self.process.wait(30)


def scan(scans, label, age=0, name=None):
    path = scans / (name or f"{next(scan_numbers)}.label")
    path.write_text(label)
    if age:
        os.utime(path, (time.time() - age,) * 2)
    return path


def new_folder():
    return pathlib.Path(tempfile.mkdtemp(dir=work.name))


def write_sheet(text):
    path = new_folder() / "sheet.csv"
    path.write_text(text)
    return path


def twin_station(scans, feeders=None):
    return Station(write_sheet(TWIN_SHEET), scans, feeders or {"1": "F-1", "2": "F-2"})


def run_a_shift():
    scans = new_folder()
    feeders = {"1": "F-100", "2": "F-999"}
    scan(scans, RESISTOR)
    station = Station("demo/setup.csv", scans, feeders)
    assert station.status == "waiting for [1, 2]"

    expect = station.expect
    expect(None, "load 1", f"slot 1 blocked: {NOT_SCANNED}")
    expect(CAPACITOR, "load 1", "slot 1 blocked: C100N is neither R10K nor one of its alternates")
    expect(RESISTOR.replace("5000", "5001"), "load 1", "slot 1 blocked: the label's check digits")
    for age in (65, -65):
        scan(scans, RESISTOR, age)
        expect(RESISTOR, "load 1", "slot 1 blocked: a scan is too old, so scan again")
    expect(RESISTOR, "load 1", "slot 1 released: R10K from A1 on F-100")
    expect(CAPACITOR, "load 2", "slot 2 blocked: the feeder is F-999, and should be F-200")
    del feeders["2"]
    expect(CAPACITOR, "load 2", "slot 2 blocked: there's no feeder in the slot")
    feeders["2"] = "F-200"
    expect(CAPACITOR, "load 2", "slot 2 released: C100N from D1 on F-200")
    assert station.status == "ready to run"

    expect(line_of("R10K-B", "A2", "0"), "splice 1", "slot 1 blocked: the new reel is empty")
    expect(line_of("R10K-B", "D1", "10"), "splice 1", "slot 1 blocked: that reel is on slot 2's")
    expect(line_of("R10K-B", "A3", "10"), "splice 1", "slot 1 released: R10K-B from A3 on F-100")

    # Slot 1's feeder turns up in slot 2, and then each goes back.
    feeders["2"] = "F-100"
    expect(CAPACITOR, "load 2", "slot 2 blocked: the feeder is F-100, and should be F-200")
    assert station.status == "waiting for [1, 2]"
    feeders["2"] = "F-200"
    expect(RESISTOR, "load 1", "slot 1 released")
    expect(CAPACITOR, "load 2", "slot 2 released")

    # The host first stops answering, and then stops listening.
    port = station.listener.getsockname()[1]
    station.listener.shutdown(socket.SHUT_RDWR)
    station.listener.close()
    with socket.create_server(("127.0.0.1", port)):
        expect(CAPACITOR, "load 2", f"slot 2 blocked: {TOO_LATE}")
    expect(CAPACITOR, "load 2", f"slot 2 blocked: {UNIDENTIFIED}")
    assert station.status == "waiting for [2]" and station.finish() == 1


def lose_the_folder():
    scans = new_folder()
    away = scans.with_suffix(".away")
    station = twin_station(scans)

    # The folder is first missing, and then an empty one stands in, as under a share.
    for has_stand_in, refusal in ((False, UNREADABLE), (True, NOT_SCANNED)):
        scan(scans, A1)
        scans.rename(away)
        if has_stand_in:
            scans.mkdir()
        station.expect(None, "load 1", f"slot 1 blocked: {refusal}")
        away.rename(scans)
        station.expect(None, "load 2", f"slot 2 blocked: {NOT_SCANNED}")
        station.expect(C1, "load 2", "slot 2 released: R10K from C1")
    assert station.status == "waiting for [1]" and station.finish() == 1


def link_to_an_old_scan():
    scans = new_folder()
    scan(scans, A1, age=3600, name="1.label")
    station = twin_station(scans)
    (scans / "2.label").symlink_to("1.label")
    station.expect(None, "load 1", f'slot 1 blocked: {UNREADABLE}: "2.label"')
    station.expect(A1, "load 1", f"slot 1 blocked: {NOT_SCANNED}")
    station.expect(A1, "load 1", "slot 1 released: R10K from A1")
    assert station.finish() == 1


def link_to_a_used_scan():
    scans = new_folder() / "link"
    scans.symlink_to(new_folder())
    station = twin_station(scans)
    used = scan(scans, A1)
    station.expect(None, "load 1", "slot 1 released: R10K from A1")
    station.expect(None, "unload 1", "slot 1 blocked")
    (scans / "latest.label").symlink_to(used.name)
    station.expect(None, "load 2", f'slot 2 blocked: {UNREADABLE}: "latest.label"')
    assert station.finish() == 1


def make_a_folder_or_a_pipe_with_a_scans_name():
    for make in (os.mkdir, os.mkfifo):
        scans = new_folder()
        station = twin_station(scans)
        make(scans / "x.label")
        station.expect(A1, "load 1", f'slot 1 blocked: {UNREADABLE}: "x.label"')
        station.expect(A1, "load 1", f"slot 1 blocked: {NOT_SCANNED}")
        station.expect(A1, "load 1", "slot 1 released: R10K from A1")
        assert station.finish() == 1


def leave_stray_files():
    scans = new_folder()
    station = twin_station(scans)
    scan(scans, B1, name="2.LABEL")
    station.expect(A1, "load 1", "slot 1 released: R10K from A1")
    scan(scans, B1, name="._3.label")
    station.expect(C1, "load 2", "slot 2 blocked: different labels were scanned")
    assert station.finish() == 1


def rename_an_unfinished_scan():
    for size, refusal in ((7, "the label's check digits"), (0, "the label's check digits"),
                          (len(A1), "there's no feeder")):
        scans = new_folder()
        station = twin_station(scans, {"2": "F-2"} if size == len(A1) else None)
        unfinished = scan(scans, A1[:size], name="1.label")
        station.expect(None, "load 1", f"slot 1 blocked: {refusal}")
        with unfinished.open("a") as file:
            file.write(A1[size:] + "\n")
        unfinished.rename(scans / "done-1.label")
        station.expect(None, "load 2", f"slot 2 blocked: {NOT_SCANNED}")
        station.expect(C1, "load 2", "slot 2 released: R10K from C1")
        assert station.finish() == 1


def tidy_finished_scans():
    """Each scan that follows a removal may get the removed one's inode."""
    for ending in ("", "\n", "\r\n"):
        scans = new_folder()
        old = scan(scans, line_of("R", "Z", "1").strip() + ending, age=3600)
        station = twin_station(scans)
        old.unlink()

        # The first of these is longer than the old scan. The rest are its size, so only their
        # times are new.
        for n in range(10):
            label = line_of("R10K", f"D{n}", "5000").strip() + ending
            station.expect(label, "load 2", f"slot 2 released: R10K from D{n}")
            [used] = scans.iterdir()
            done = used.rename(scans / f"done-{used.name}")
            station.expect(None, "load 2", f"slot 2 blocked: {NOT_SCANNED}")
            done.unlink()
            time.sleep(0.05)

        # These are tidied before another check has seen them, and B1's label is longer than A1's.
        first = scan(scans, A1 + ending)
        station.expect(None, "load 1", "slot 1 released: R10K from A1")
        first.unlink()
        second = scan(scans, B1 + ending)
        station.expect(None, "splice 1", "slot 1 released: R10K-B from B1")
        second.rename(scans / "done-2.label")
        station.expect(C1 + ending, "splice 1", "slot 1 released: R10K from C1")
        for label in (A1, B1, C1):
            station.expect(label, "load 2", "slot 2 blocked: that reel is on slot 1's tape")
        assert station.finish() == 1


def restore_the_folder():
    for is_deleted in (True, False):
        scans = new_folder()
        backup = scans.with_suffix(".backup")
        station = twin_station(scans)
        scan(scans, A1, age=3600)
        if is_deleted:
            shutil.copytree(scans, backup, copy_function=shutil.copy)
            shutil.rmtree(scans)
        else:
            scans.rename(backup)
        shutil.copytree(backup, scans, copy_function=shutil.copy)

        # A remade folder may have the deleted one's inode, so it has to be opened again.
        if is_deleted:
            station.finish()
            station = twin_station(scans)
        station.expect(None, "load 1", f"slot 1 blocked: {NOT_SCANNED}")
        station.expect(A1, "load 1", "slot 1 released: R10K from A1")
        assert station.finish() == 1


def reply_too_late():
    class SlowAboutSlot2(dict):
        def __getitem__(self, slot):
            if slot == "2":
                time.sleep(6)
            return super().__getitem__(slot)

    station = twin_station(new_folder(), SlowAboutSlot2({"1": "F-1", "2": "F-1"}))
    station.expect(A1, "load 1", "slot 1 released: R10K from A1")
    station.expect(C1, "load 2", f"slot 2 blocked: {TOO_LATE}")
    assert station.status == "waiting for [2]"

    # The host takes one question at a time, so it has sent the late reply before it answers this.
    station.expect(B1, "splice 1", "slot 1 released: R10K-B from B1")
    assert station.finish() == 1


def start_with_a_bad_next_sheet():
    bad_sheet = write_sheet("slot,feeder,part,alternates\n1,F-1,A,\n1,F-2,B,\n")
    run = subprocess.run(
        [program, write_sheet(TWIN_SHEET), new_folder(), "--port", "7070", "--next", bad_sheet],
        stdin=subprocess.DEVNULL, capture_output=True, text=True, timeout=30)
    assert "the setup sheet lists slot 1 twice" in run.stderr, run.stderr
    assert run.returncode == 1 and run.stdout == ""


def change_jobs():
    scans = new_folder()
    feeders = {"1": "F-100", "2": "F-200"}
    station = Station("demo/setup.csv", scans, feeders)
    for command in ("preview", "changeover"):
        station.expect(None, command, "there's no next sheet")
    assert station.finish() == 1

    station = Station("demo/setup.csv", scans, feeders, "--next", "demo/next.csv")
    expect, expect_lines = station.expect, station.expect_lines
    expect(RESISTOR, "load 1", "slot 1 released")
    expect(CAPACITOR, "load 2", "slot 2 released")
    expect_lines("roll call", "nothing to report", "ready to run")

    feeders["1"] = "F-200"
    expect_lines("roll call", "slot 1 blocked: the feeder is F-200, and should be F-100",
                 "slot 2 blocked: its feeder answered for slot 1", "waiting for [1, 2]")
    feeders["1"] = "F-100"
    expect(RESISTOR, "load 1", "slot 1 released")
    expect(CAPACITOR, "load 2", "slot 2 released")
    expect(None, "splice 2", f"slot 2 blocked: {NOT_SCANNED}")

    # A reply with a field too many is garbled. The scan waits for the load at the end.
    scan(scans, line_of("L1U", "E1", "100"))
    feeders["1"] = "F-100;1"
    unanswered = "slot 1 blocked: the slot was unanswered, so call the roll again"
    expect_lines("roll call", unanswered,
                 "slot 2 blocked: the slot still needs a splice or a load", "waiting for [1, 2]")
    expect_lines("preview", "keep [1], load [3], clear [2]", "waiting for [1, 2]")
    expect_lines("changeover", unanswered, "waiting for [1, 3]")
    feeders.update({"1": "F-100", "3": "F-300"})
    expect_lines("roll call", "nothing to report", "waiting for [3]")
    expect(None, "load 3", "slot 3 released: L1U from E1 on F-300")

    del feeders["3"]
    expect_lines("roll call", "slot 3 blocked: there's no feeder in the slot", "waiting for [3]")
    assert station.finish() == 1


def change_alternates():
    scans = new_folder()
    sheet = write_sheet("slot,feeder,part,alternates\n"
                        "1,F-1,R10K,R10K-B\n2,F-2,R10K,R10K-B;R10K-B\n3,F-3,C100N,C100N\n")
    written = sheet.read_text()
    station = Station(sheet, scans, {n: f"F-{n}" for n in "123"}, "--next", sheet)
    expect, expect_lines, ready = station.expect, station.expect_lines, "ready to run"
    for n, part in enumerate(("R10K", "R10K", "C100N"), 1):
        expect(line_of(part, f"A{n}", "5000"), f"load {n}", f"slot {n} released")

    expect_lines("approve 3 GRM 104K", "slot 3 alternates: C100N; GRM 104K", ready)
    expect(line_of("GRM 104K", "B3", "5000"), "splice 3", "slot 3 released: GRM 104K from B3")
    usage = ("type load, splice or unload and a slot, approve or withdraw and a slot and a part, "
             "or else roll call, preview or changeover")
    for command in ("approve 3", "approve 3 A;B", "withdraw 3  ", "approve 3 A\tB",
                    "approve GRM 104K", "load 3 A"):
        expect_lines(command, usage)
    expect_lines("approve 3 C100N", "slot 3 alternates: C100N; GRM 104K", ready)

    # Only the spaces at a part's ends are dropped, even if it starts like its slot.
    expect_lines(" approve  1   1  K  ", "slot 1 alternates: R10K-B; 1  K", ready)
    expect_lines("withdraw 1 1 K", "slot 1 unchanged: 1 K isn't one of the slot's alternates", ready)
    expect_lines("withdraw 1 R10K",
                 "slot 1 unchanged: R10K is the slot's main part, so it can't be withdrawn", ready)
    expect_lines("approve 9 R10K-B", "slot 9 unchanged: this job doesn't use that slot", ready)
    expect_lines("withdraw 2 R10K-B", "slot 2 has no alternates", ready)
    expect_lines("withdraw 3 GRM 104K",
                 "slot 3 alternates: C100N (GRM 104K was on its tape, so load it again)",
                 "waiting for [3]")

    expect_lines("changeover", "nothing to report", "waiting for [3]")
    expect_lines("approve 1 R10K", "slot 1 alternates: R10K-B", "waiting for [3]")
    assert station.finish() == 1 and sheet.read_text() == written


def set_up_a_large_machine():
    scans = new_folder()
    slots = range(1, 301)
    sheet = write_sheet("slot,feeder,part,alternates\n" + "".join(
        f"{n},F-{n},P{n},{';'.join(f'P{n}-{k}' for k in range(50))}\n" for n in slots))
    for _ in range(5000):
        scan(scans, "an old scan")

    station = Station(sheet, scans, {str(n): f"F-{n}" for n in slots}, "--next", sheet)
    for n in slots:
        station.expect(line_of(f"P{n}-49", f"R{n}", "1"), f"load {n}", f"slot {n} released")
        station.expect(None, f"approve {n} Q{n}", f"slot {n} alternates: P{n}-0; P{n}-1;")
        station.expect(None, f"withdraw {n} P{n}-0", f"slot {n} alternates: P{n}-1;")
    station.expect_lines("preview", f"keep {list(slots)}, load [], clear []", "ready to run")
    for command in ("roll call", "changeover"):
        station.expect_lines(command, "nothing to report", "ready to run")
    assert station.finish() == 0


with work:
    subprocess.run(["stet", "build", "demo/station.stet", "-o", program], check=True)
    for test in (run_a_shift, lose_the_folder, link_to_an_old_scan, link_to_a_used_scan,
                 make_a_folder_or_a_pipe_with_a_scans_name, leave_stray_files,
                 rename_an_unfinished_scan, tidy_finished_scans, restore_the_folder, reply_too_late,
                 start_with_a_bad_next_sheet, change_jobs, change_alternates,
                 set_up_a_large_machine):
        test()
