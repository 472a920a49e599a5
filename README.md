# The Polka and the Plates

A TCP server for a rhythm-building game, which SPEC.md describes.

    stet build
    tmp/main --listen 127.0.0.1:7777
