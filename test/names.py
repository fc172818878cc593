#!/usr/bin/env python3
# Runs the built program, $PROGRAM, with many names for the same files. How a file is named mustn't
# matter. Each case compares the whole tree, so it also sees any change outside OUT.
import itertools
import os
import shutil
import subprocess
from pathlib import Path

top = Path("top").resolve()
contents = {"picture": b"P3 3 1 255  0 0 0  0 0 0  250 0 0\n", "list": b"000000 ff0000\n"}
titles = {"picture": "picture", "list": "color list"}
endings = [".txt", ".ppm", "-errors.txt", "-errors.ppm"]
eight = [prefix + ending for prefix in ["old", "new"] for ending in endings]

# Runs start in top/work, and these are all names for it.
names_for_work = [".", "./", "../work", "../alias", "sub/..", f"{top}/work", f"{top}/alias"]


def lay_out():
    shutil.rmtree(top, ignore_errors=True)
    (top / "work/sub").mkdir(parents=True)
    (top / "art").mkdir()
    (top / "alias").symlink_to("work")
    (top / "work/pics").symlink_to("../art")
    for role, data in contents.items():
        (top / "art" / role).write_bytes(data)


def links_to(file):
    """Links to a file in several ways, and returns names for it that work from top/work."""
    (top / "work/near").symlink_to(f"../{file}")
    (top / "work/far").symlink_to(top / file)
    (top / "work/sub/up").symlink_to("../..")
    (top / "art/onward").symlink_to("../work/near")
    (top / "work/hard").hardlink_to(top / file)
    (top / "art/hard").hardlink_to(top / file)
    direct = [f"../{file}", f"{top}/{file}", "hard", "../art/hard"]
    linked = ["near", "far", "../alias/near", f"sub/up/{file}", "../art/onward", "pics/./onward"]
    return direct + linked


def tree():
    """Returns each file's bytes, each link's target, and None for each folder."""
    found = {}
    for folder, folders, files in os.walk(top):
        for path in (Path(folder, name) for name in folders + files):
            if path.is_symlink():
                found[path] = os.readlink(path)
            else:
                found[path] = None if path.is_dir() else path.read_bytes()
    return found


def run(out, picture="../art/picture", list="../art/list"):
    command = [os.environ["PROGRAM"], picture, out] + (["--color-list", list] if list else [])
    return subprocess.run(command, cwd=top / "work", capture_output=True, text=True)


def plain_results(grid, **names):
    """Returns what a run with plain names prints and saves. Both its grids have to be this one."""
    lay_out()
    done = run(".", **names)
    files = {name: (top / "work" / name).read_bytes() for name in eight}
    assert done.returncode == 0 and files["old.txt"] == files["new.txt"] == grid, (done, files)
    return done.stdout, files


with_list = plain_results(b"palette 000000 ff0000\ncodes 0 1\n0 0 1\n")
without_list = plain_results(b"palette 000000 fa0000\n0 0 1\n", list=None)


def expect_saved(out, **names):
    printed, results = with_list if names.get("list", True) else without_list
    folder = (top / "work" / out).resolve()
    for name in eight:
        (folder / name).unlink(missing_ok=True)
    made = {path: None for path in [folder, *folder.parents] if not path.exists()}
    expected = tree() | made | {folder / name: data for name, data in results.items()}
    done = run(out, **names)
    assert (done.returncode, done.stdout, done.stderr) == (0, printed, ""), done
    assert tree() == expected, done


def expect_refused(reason, out, **names):
    expected = tree()
    done = run(out, **names)
    assert (done.returncode, done.stdout) == (2, "") and reason in done.stderr, done
    assert tree() == expected, done


# The picture is tried both with a color list and without one.
for role, other in [("picture", {}), ("picture", {"list": None}), ("list", {})]:
    # An input is read wherever its name leads.
    lay_out()
    for name, out in itertools.product([f"pics/{role}"] + links_to(f"art/{role}"), names_for_work):
        expect_saved(out, **{role: name}, **other)

    # One that's among the eight is refused, however it's reached.
    lay_out()
    (top / "work/new.txt").write_bytes(contents[role])
    for name, out in itertools.product(["new.txt"] + links_to("work/new.txt"), names_for_work):
        reason = f"the {titles[role]} is new.txt in OUT, and would be overwritten"
        expect_refused(reason, out, **{role: name}, **other)

    # So is one that a link with a result's name leads to.
    lay_out()
    (top / "work/new.txt").symlink_to(f"../art/{role}")
    for name, out in itertools.product(["new.txt", f"../art/{role}", f"pics/{role}"], names_for_work):
        expect_refused("access is denied", out, **{role: name}, **other)

# Nothing is saved through a link that leads out of OUT, whether or not there's a file at its end.
for target in ["../art/notes", "../art/missing", "pics/notes", top / "art/notes"]:
    lay_out()
    (top / "art/notes").write_text("mine")
    (top / "work/old.ppm").symlink_to(target)
    for out in names_for_work:
        expect_refused("access is denied", out)

# None of these endings changes which folder is meant, or whether it can be made.
missing = ["res", "res/a/b", "pics/res", f"{top}/alias/./res"]
for out, tail in itertools.product(names_for_work + missing, ["", "/", "/.", "/./", "/./.", "//."]):
    lay_out()
    expect_saved(out + tail, picture="pics/picture")
    expect_refused("would be overwritten", out + tail, picture=f"{out}/new.ppm")
