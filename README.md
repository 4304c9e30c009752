# Tasting Blind, Miles Apart

A chat relay for blind coffee tastings, as SPEC.md describes.
