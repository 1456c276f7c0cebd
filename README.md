# Judging Panel Scorer

An HTTP service that scores figure skating, as SPEC.md describes.
