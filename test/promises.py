#!/usr/bin/env python3
# Checks the spec's promises on the files that the built program writes, with none of its code.
import os
import random
import re
import struct
import subprocess
import zlib

WIDTH, HEIGHT = 400, 300


def write_ppm(name, width, height, data):
    with open(name, "wb") as file:
        file.write(b"P6\n%d %d\n255\n" % (width, height) + data)


def run(photo, out, *options):
    command = [os.environ["PROGRAM"], photo, "Évensong", "-o", out, *options]
    return subprocess.run(command, check=True, stdout=subprocess.PIPE, text=True).stdout


def png_lines(name):
    file, at, stream = open(name, "rb").read(), 8, []
    while at < len(file):
        size, kind = struct.unpack_from(">I4s", file, at)
        end = at + 8 + size
        assert struct.unpack_from(">I", file, end)[0] == zlib.crc32(file[at + 4 : end])
        if kind == b"IDAT":
            stream.append(file[at + 8 : end])
        at = end + 4
    return zlib.decompress(b"".join(stream))


def read_png(name):
    lines, stride = png_lines(name), 1 + 3 * WIDTH
    previous, data = bytes(3 + 3 * WIDTH), b""
    for start in range(0, len(lines), stride):
        assert lines[start] == 4, "this script only knows the Paeth filter"
        row = bytearray(3)
        for i, byte in enumerate(lines[start + 1 : start + stride]):
            near = row[i], previous[i + 3], previous[i]
            guess = near[0] + near[1] - near[2]
            row.append((byte + min(near, key=lambda level: abs(guess - level))) % 256)
        previous, data = row, data + row[3:]
    return data


def crop(data, area, stride=WIDTH):
    left, top, width, height = map(int, area.split(","))
    starts = (3 * ((top + y) * stride + left + x) for y in range(height) for x in range(width))
    return [tuple(data[start : start + 3]) for start in starts]


def box_in(summary):
    return re.search(r"\d+,\d+,\d+,\d+", summary)[0]


def contrast(a, b):
    def light(c):
        return c / 12.92 if c <= 0.04045 else ((c + 0.055) / 1.055) ** 2.4

    def luminance(color):
        return sum(w * light(level / 255) for w, level in zip((0.2126, 0.7152, 0.0722), color))

    low, high = sorted((luminance(a), luminance(b)))
    return (high + 0.05) / (low + 0.05)


def shaded(pixel, tone, opacity):
    return tuple(round(level + (tone - level) * opacity / 255) for level in pixel)


# Returns how much of each pixel in the box is covered by the title, and then by any details. On
# black, a red title shows in one channel and green details in the next.
def letter_masks(*options):
    write_ppm("black.ppm", WIDTH, HEIGHT, bytes(3 * WIDTH * HEIGHT))
    colors = "--color ff0000 --contrast 1" + (" --detail-color 00ff00" if "-d" in options else "")
    box = box_in(run("black.ppm", "mask.png", *options, *colors.split()))
    pixels = crop(read_png("mask.png"), box)
    return [[pixel[channel] for pixel in pixels] for channel in (0, 1)]


def solid_in(mask):
    return [i for i, covered in enumerate(mask) if covered == 255]


def check_promises(ink, tone, wanted):
    mask, _ = letter_masks()
    photo, kept = random.Random(1).randbytes(3 * WIDTH * HEIGHT), "50,60,300,170"
    write_ppm("photo.ppm", WIDTH, HEIGHT, photo)
    options = f"-k {kept} --color {bytes(ink).hex()} --contrast {wanted} --shading panel"
    summary = run("photo.ppm", "banner.png", *options.split())
    banner, opacity = read_png("banner.png"), int(re.search(r"(\d+)/255", summary)[1])
    assert crop(banner, kept) == crop(photo, kept)

    before, after = crop(photo, box_in(summary)), crop(banner, box_in(summary))
    solid = solid_in(mask)
    beside = [i for i in range(1, len(mask)) if mask[i] == 0 and mask[i - 1] > 0]
    assert len(solid) > 1000 and all(after[i] == ink for i in solid)
    assert all(after[i] == shaded(before[i], tone, opacity) for i in beside)

    def worst(tried):
        return min(contrast(ink, shaded(before[i], tone, tried)) for i in solid)

    assert worst(opacity - 1) < wanted <= worst(opacity)


def check_details(inks, wanted, shading):
    details = ["-d", "Sunday", "--size", "36", "--detail-size", "24"]
    solids = [solid_in(mask) for mask in letter_masks(*details)]
    photo, kept = random.Random(3).randbytes(3 * WIDTH * HEIGHT), "50,130,300,140"
    write_ppm("photo.ppm", WIDTH, HEIGHT, photo)
    colors = f"--color {bytes(inks[0]).hex()} --detail-color {bytes(inks[1]).hex()}"
    options = f"-k {kept} {colors} --contrast {wanted} --shading {shading}"
    summary = run("photo.ppm", "banner.png", *details, *options.split())
    banner, box = read_png("banner.png"), box_in(summary)
    assert crop(banner, kept) == crop(photo, kept)

    width = int(box.split(",")[2])
    assert min(solids[1]) // width - max(solids[0]) // width > 36 // 2
    before, after = crop(photo, box), crop(banner, box)

    def reads(part, tone, opacity):
        behind = (shaded(before[i], tone, opacity) for i in solids[part])
        return all(contrast(inks[part], pixel) >= wanted for pixel in behind)

    for part, line in enumerate(summary.splitlines()):
        assert len(solids[part]) > 400 and all(after[i] == inks[part] for i in solids[part])
        served = (0, 1) if shading == "panel" else (part,)
        shades = ((tone, opacity) for opacity in range(256) for tone in (0, 255))
        tone, opacity = next(shade for shade in shades if all(reads(p, *shade) for p in served))
        assert line.endswith(f"{'pale' if tone else 'dark'} {shading} at opacity {opacity}/255")

        # The pixel above a part's first solid one may have some ink, but the next has only shading.
        above = min(solids[part]) - 2 * width
        assert after[above] == shaded(before[above], tone, opacity)
    assert part == 1


def check_border():
    photo, kept = random.Random(4).randbytes(3 * WIDTH * HEIGHT), "2,100,300,999"
    write_ppm("photo.ppm", WIDTH, HEIGHT, photo)
    options = ["-k", kept, "--shading", "panel"]
    summary = run("photo.ppm", "plain.png", *options)
    bordered = run("photo.ppm", "banner.png", *options, "--border", "ffe9a8")
    assert bordered == summary + "border at width 4, with a gap at a protected area\n"

    whole = f"0,0,{WIDTH},{HEIGHT}"
    pictures = photo, read_png("plain.png"), read_png("banner.png")
    for i, (original, plain, pixel) in enumerate(zip(*(crop(data, whole) for data in pictures))):
        y, x = divmod(i, WIDTH)
        if 2 <= x < 302 and y >= 100:
            assert pixel == original
        elif 4 <= x < WIDTH - 4 and 4 <= y < HEIGHT - 4:
            assert pixel == plain
        else:
            assert pixel == (255, 233, 168) and plain == original


# A phone's largest photos have about 48 million pixels.
def check_large_photo():
    width, height, kept = 8000, 6000, "0,3000,8000,3000"
    size = 3 * width * height
    photo = (random.Random(2).randbytes(1_000_003) * 144)[:size]
    write_ppm("large.ppm", width, height, photo)
    run("large.ppm", "large.png", "-k", kept)
    assert len(png_lines("large.png")) == size + height
    run("large.png", "large.ppm", "-k", kept, "-d", "Sunday at 6 pm", "-d", "All are welcome")
    banner = open("large.ppm", "rb").read()[-size:]
    assert banner != photo and banner[size // 2 :] == photo[size // 2 :]
    summary = run("large.png", "large.ppm", "-k", kept, "--border", "black")
    assert summary.endswith("\nborder at width 75, with a gap at a protected area\n")
    banner = open("large.ppm", "rb").read()[-size:]
    assert banner.startswith(bytes(3 * (75 * width + 75)))
    assert banner[size // 2 :] == photo[size // 2 :]
    os.remove("large.ppm")
    os.remove("large.png")


check_promises(ink=(255, 255, 255), tone=0, wanted=4.5)
check_promises(ink=(255, 233, 168), tone=0, wanted=7)
check_promises(ink=(16, 32, 80), tone=255, wanted=3)
check_details(inks=[(255, 255, 255), (16, 32, 80)], wanted=7, shading="outline")
check_details(inks=[(255, 255, 255), (255, 200, 90)], wanted=4.5, shading="panel")
check_border()
check_large_photo()
