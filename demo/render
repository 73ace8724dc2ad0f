#!/usr/bin/env python3
"""A toy render program, to try roughly with. It draws a bouncing ball.

Each line of a scene is a range of frames and the ball's color in them, as in "1-48 e63946".
Later lines win.
"""
import math
import struct
import sys
import time
import zlib

WIDTH, HEIGHT, FLOOR, RADIUS = 320, 180, 160, 20

_computer, scene, frame, quality, output = sys.argv[1:]
frame = int(frame)

color = bytes(3)
for line in open(scene):
    frames, code = line.split()
    first, last = frames.split("-")
    if int(first) <= frame <= int(last):
        color = bytes.fromhex(code)

ball_x = 30 + frame * 5.4 % 260
ball_y = FLOOR - RADIUS - 100 * abs(math.sin(frame * math.pi / 16))
block, seconds = (8, 0.1) if quality == "rough" else (1, 1.0)


def pixel(x, y):
    x, y = x - x % block + block / 2, y - y % block + block / 2
    if math.hypot(x - ball_x, y - ball_y) < RADIUS:
        return color
    return b"\x45\x5a\x64" if y > FLOOR else b"\xf1\xfa\xee"


def chunk(kind, body):
    return struct.pack(">I", len(body)) + kind + body + struct.pack(">I", zlib.crc32(kind + body))


rows = b"".join(b"\0" + b"".join(pixel(x, y) for x in range(WIDTH)) for y in range(HEIGHT))
time.sleep(seconds)  # A real render takes a while.
with open(output, "wb") as file:
    file.write(b"\x89PNG\r\n\x1a\n")
    file.write(chunk(b"IHDR", struct.pack(">IIBBBBB", WIDTH, HEIGHT, 8, 2, 0, 0, 0)))
    file.write(chunk(b"IDAT", zlib.compress(rows)) + chunk(b"IEND", b""))
