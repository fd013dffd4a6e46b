# Helpers for the tests
The tests of a module are beside it, as fit.tests is beside fit.stet. This folder has what those tests share, and none of it is in the program.

These helpers judge the program, so they keep their own words, geometry and measurements. Never share code between one of them and what it checks, however alike the two look.

## To make an input
Each maker takes a seed, and its name ends with what it returns.

| For | Use | From |
|-|-|-|
| An `Exhibit`, which is a bench with a layout, and so is known to fit | `large_exhibit`, `bulky_exhibit`, `large_or_bulky_exhibit` or `sized_exhibit` | exhibits.tests |
| A small `Bench` that may or may not fit | `small_bench`, `small_bulky_bench`, `near_miss_bench`, `bulky_near_miss_bench` or `walled_bench` | benches.tests |
| The text of a plan for any bench | `spell`, and then `with_mixed_breaks` | spelling.tests |

"Bulky" means that the parts have bodies and clear room. The makers are built from grower.tests, which grows an exhibit, and bulk.tests, which makes one bulky.

## To judge an answer
| To ask | Use | From |
|-|-|-|
| What a search that tries everything would find | `fewest_mirrors`, if `is_quick` | model.tests |
| Whether a layout has room, or a wall cuts a bench in two | `has_room` or `is_walled_off` | model.tests |
| Whether a picture shows all that its plan asks for | `expect_shows` | audit.tests |
| Which mounts, beams, labels and lists a picture has | `read_picture` | picture.tests |
| What a drawn mount is, and what it does to light | `read_optic` | optics.tests |
| Which shapes and texts some SVG paints, and where | `read_marks` | marks.tests |
| How wide a viewer draws some text | `drawn_width` | font.tests |
| In what order a viewer draws text that mixes scripts | `as_seen` | direction.tests |

To check a whole picture, start with `expect_shows`. It's built on the four readers below it.
