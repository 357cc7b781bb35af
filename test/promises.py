#!/usr/bin/env python3
# Checks the spec's promises on the files that the built program writes, with none of its code.
import os
import random
import re
import struct
import subprocess
import zlib

WIDTH, HEIGHT = 400, 300


def write_ppm(name, width, height, data):
    with open(name, "wb") as file:
        file.write(b"P6\n%d %d\n255\n" % (width, height) + data)


def run(photo, out, *options):
    command = [os.environ["PROGRAM"], photo, "Évensong", "-o", out, *options]
    return subprocess.run(command, check=True, stdout=subprocess.PIPE, text=True).stdout


def png_lines(name):
    file, at, stream = open(name, "rb").read(), 8, []
    while at < len(file):
        size, kind = struct.unpack_from(">I4s", file, at)
        end = at + 8 + size
        assert struct.unpack_from(">I", file, end)[0] == zlib.crc32(file[at + 4 : end])
        if kind == b"IDAT":
            stream.append(file[at + 8 : end])
        at = end + 4
    return zlib.decompress(b"".join(stream))


def read_png(name):
    lines, stride = png_lines(name), 1 + 3 * WIDTH
    previous, data = bytes(3 + 3 * WIDTH), b""
    for start in range(0, len(lines), stride):
        assert lines[start] == 4, "this script only knows the Paeth filter"
        row = bytearray(3)
        for i, byte in enumerate(lines[start + 1 : start + stride]):
            near = row[i], previous[i + 3], previous[i]
            guess = near[0] + near[1] - near[2]
            row.append((byte + min(near, key=lambda level: abs(guess - level))) % 256)
        previous, data = row, data + row[3:]
    return data


def crop(data, area, stride=WIDTH):
    left, top, width, height = map(int, area.split(","))
    starts = (3 * ((top + y) * stride + left + x) for y in range(height) for x in range(width))
    return [tuple(data[start : start + 3]) for start in starts]


def box_in(summary):
    return re.search(r"\d+,\d+,\d+,\d+", summary)[0]


def contrast(a, b):
    def light(c):
        return c / 12.92 if c <= 0.04045 else ((c + 0.055) / 1.055) ** 2.4

    def luminance(color):
        return sum(w * light(level / 255) for w, level in zip((0.2126, 0.7152, 0.0722), color))

    low, high = sorted((luminance(a), luminance(b)))
    return (high + 0.05) / (low + 0.05)


def shaded(pixel, tone, opacity):
    return tuple(round(level + (tone - level) * opacity / 255) for level in pixel)


def check_promises(ink, tone, wanted):
    # White letters on black show the letter mask.
    write_ppm("black.ppm", WIDTH, HEIGHT, bytes(3 * WIDTH * HEIGHT))
    box = box_in(run("black.ppm", "mask.png"))
    mask = [pixel[0] for pixel in crop(read_png("mask.png"), box)]

    photo, kept = random.Random(1).randbytes(3 * WIDTH * HEIGHT), "50,60,300,170"
    write_ppm("photo.ppm", WIDTH, HEIGHT, photo)
    options = f"-k {kept} --color {bytes(ink).hex()} --contrast {wanted} --shading panel"
    summary = run("photo.ppm", "banner.png", *options.split())
    banner, opacity = read_png("banner.png"), int(re.search(r"(\d+)/255", summary)[1])
    assert crop(banner, kept) == crop(photo, kept)

    before, after = crop(photo, box_in(summary)), crop(banner, box_in(summary))
    solid = [i for i, covered in enumerate(mask) if covered == 255]
    beside = [i for i in range(1, len(mask)) if mask[i] == 0 and mask[i - 1] > 0]
    assert len(solid) > 1000 and all(after[i] == ink for i in solid)
    assert all(after[i] == shaded(before[i], tone, opacity) for i in beside)

    def worst(tried):
        return min(contrast(ink, shaded(before[i], tone, tried)) for i in solid)

    assert worst(opacity - 1) < wanted <= worst(opacity)


# A phone's largest photos have about 48 million pixels.
def check_large_photo():
    width, height, kept = 8000, 6000, "0,3000,8000,3000"
    size = 3 * width * height
    photo = (random.Random(2).randbytes(1_000_003) * 144)[:size]
    write_ppm("large.ppm", width, height, photo)
    run("large.ppm", "large.png", "-k", kept)
    assert len(png_lines("large.png")) == size + height
    run("large.png", "large.ppm", "-k", kept)
    banner = open("large.ppm", "rb").read()[-size:]
    assert banner != photo and banner[size // 2 :] == photo[size // 2 :]
    os.remove("large.ppm")
    os.remove("large.png")


check_promises(ink=(255, 255, 255), tone=0, wanted=4.5)
check_promises(ink=(255, 233, 168), tone=0, wanted=7)
check_promises(ink=(16, 32, 80), tone=255, wanted=3)
check_large_photo()
