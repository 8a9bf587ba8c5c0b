// What each night's target really looks like, as a sum of round, soft blobs. The field of view is
// one unit across, with the origin in its middle.
import math { tau }
import ../rules/programs { Program }

pub data Blob { x: F64, y: F64, radius: F64, flux: F64 }

pub fn blobs(program: Program) -> List<Blob> {
  match program {
    :first_light => radio_galaxy()
    :cold_front => supernova_remnant()
    :crowded_sky => spiral_galaxy()
    :long_night => lensed_quasar()
  }
}

fn blob_at(distance: F64, angle: F64, radius: F64, flux: F64) -> Blob {
  Blob { x: distance * angle.cos(), y: distance * angle.sin(), radius, flux }
}

// A core with two jets, which end in hot spots and billow back as lobes.
fn radio_galaxy() -> List<Blob> {
  var blobs: List<Blob> = [blob_at(0.0, 0.0, 0.008, 1.1)]
  for axis in [-0.5, tau / 2.0 - 0.45] {
    for step in 2..9 { blobs.push(blob_at(0.03 * F64(step), axis, 0.008, 0.14)) }

    blobs.push(blob_at(0.33, axis, 0.016, 1.3))
    blobs.push(blob_at(0.28, axis + 0.16, 0.04, 1.9))
    blobs.push(blob_at(0.26, axis - 0.2, 0.036, 1.3))
    blobs.push(blob_at(0.2, axis + 0.4, 0.036, 0.7))
  }

  blobs
}

// A lumpy shell, with a pulsar that has been kicked off its center.
fn supernova_remnant() -> List<Blob> {
  shell = List.filled_by(40, step => {
    angle = tau * F64(step) / 40.0
    distance = 0.26 + 0.015 * (3.0 * angle).sin()
    blob_at(
      distance,
      angle,
      0.02,
      0.34 + 0.13 * (2.0 * angle + 1.0).sin() + 0.08 * (7.0 * angle).cos(),
    )
  })

  shell + [blob_at(0.06, 2.2, 0.006, 0.6)]
}

fn spiral_galaxy() -> List<Blob> {
  var blobs: List<Blob> = [blob_at(0.0, 0.0, 0.03, 1.8)]
  for arm in [0.0, tau / 2.0] {
    for step in 0..26 {
      along = F64(step) / 25.0
      flux = 0.26 + 0.07 * (1.3 * F64(step)).sin()
      blobs.push(blob_at(0.07 + 0.28 * along, arm + 4.2 * along.pow(0.8), 0.018, flux))
    }
  }

  blobs
}

// Four images of one quasar, on the faint ring that the galaxy in front makes of its host.
fn lensed_quasar() -> List<Blob> {
  ring = List.filled_by(32, step => blob_at(0.22, tau * F64(step) / 32.0, 0.014, 0.16))
  images = [0.3, 1.5, 2.7, 4.9].map(angle => blob_at(0.22, angle, 0.01, 1.1 + 0.3 * angle.sin()))
  ring + images + [blob_at(0.0, 0.0, 0.03, 0.8)]
}
