# Draws church.png, the picture in README.md's examples: python3 sample/make.py sample/church.png
import random
import struct
import sys
import zlib

WIDTH, HEIGHT, GROUND = 640, 400, 310
rows = [[(110 + y // 3, 165 + y // 5, 235)] * WIDTH for y in range(HEIGHT)]


def block(left, top, width, height, color):
    for row in rows[top : top + height]:
        row[left : left + width] = [color] * width


def roof(middle, top, height, slope):
    for down in range(height):
        half = int(down * slope) + 1
        block(middle - half, top + down, 2 * half, 1, (105, 70, 65))


def window(left, top):
    for y in range(top, top + 48, 6):
        for x in range(left, left + 24, 6):
            block(x, y, 6, 6, chance.choice(BRIGHT))


BRIGHT = [(225, 50, 70), (250, 215, 70), (255, 255, 255), (120, 70, 190)]
STONE = (215, 200, 170)
chance = random.Random(1)

block(0, GROUND, WIDTH, HEIGHT - GROUND, (75, 135, 65))
roof(520, 150, 60, 1.7)
block(430, 210, 180, 110, STONE)
roof(400, 30, 100, 0.42)
block(364, 130, 72, 190, STONE)
block(384, 266, 32, 54, (80, 50, 35))
for left, top in (388, 160), (456, 236), (508, 236), (560, 236):
    window(left, top)
for _ in range(350):
    x, y = chance.randrange(WIDTH - 5), chance.randrange(GROUND + 14, HEIGHT - 5)
    block(x, y, 5, 5, chance.choice(BRIGHT))


def chunk(kind, data):
    return struct.pack(">I", len(data)) + kind + data + struct.pack(">I", zlib.crc32(kind + data))


lines = b"".join(b"\0" + bytes(level for pixel in row for level in pixel) for row in rows)
with open(sys.argv[1], "wb") as file:
    file.write(b"\x89PNG\r\n\x1a\n")
    file.write(chunk(b"IHDR", struct.pack(">IIBBBBB", WIDTH, HEIGHT, 8, 2, 0, 0, 0)))
    file.write(chunk(b"IDAT", zlib.compress(lines, 9)) + chunk(b"IEND", b""))
