# Mural projection cue receiver

A UDP server that keeps a tracing grid for each projector, and takes cues in Open Sound Control 1.0.

    stet build
    tmp/main --listen 127.0.0.1:9000 left middle right
