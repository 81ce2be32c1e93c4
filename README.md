# Classroom Geometry Link

A binary TCP server that shares one ruler-and-compass construction among graphing calculators. [PROTOCOL.md](PROTOCOL.md) describes its frames.

    stet build
    tmp/main --listen 127.0.0.1:7400
