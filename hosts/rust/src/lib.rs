//! A small photo tool. It keeps the files and the memory, and the library does the merging.

pub mod cake;
pub mod ppm;

use stet_focus_stack::{self as focus_stack, stet, Alignment, Frame, Rectangle};
use stet_focus_stack::{FramingRefusal, Refusal};

pub struct Merged {
    pub alignment: Alignment,
    pub pixels: Vec<u8>,
    pub sources: Vec<u16>,
}

/// Merges RGB shots of one size, in buffers that are made for the occasion.
pub fn merge(frame: &Frame, shots: &[Vec<u8>]) -> Result<Merged, stet::Error<Refusal>> {
    in_new_buffers(frame, |workspace, pixels, sources| {
        focus_stack::merge(frame, shots, workspace, pixels, sources)
    })
}

/// The same, but framed like the shot whose index is `named`, unless that one is excluded.
pub fn merge_framed_like(
    frame: &Frame,
    shots: &[Vec<u8>],
    named: i64,
) -> Result<Merged, stet::Error<FramingRefusal>> {
    in_new_buffers(frame, |workspace, pixels, sources| {
        focus_stack::merge_framed_like(frame, shots, named, workspace, pixels, sources)
    })
}

fn in_new_buffers<F>(
    frame: &Frame,
    merge: impl FnOnce(&mut [f32], &mut [u8], &mut [u16]) -> Result<Alignment, stet::Error<F>>,
) -> Result<Merged, stet::Error<F>> {
    let mut workspace = vec![0.0; focus_stack::workspace_size(frame)?];
    let area = (frame.width * frame.height) as usize;
    let (mut pixels, mut sources) = (vec![0; 3 * area], vec![0; area]);
    let alignment = merge(&mut workspace, &mut pixels, &mut sources)?;
    Ok(Merged { alignment, pixels, sources })
}

/// Cuts a rectangle out of a picture or a map, which has the same number of items for each pixel.
pub fn cut<T: Copy>(frame: &Frame, items: &[T], part: &Rectangle) -> Vec<T> {
    let row_size = items.len() / frame.height as usize;
    let pixel_size = row_size / frame.width as usize;
    let rows = items.chunks(row_size).skip(part.top).take(part.height);
    rows.flat_map(|row| &row[pixel_size * part.left..][..pixel_size * part.width])
        .copied()
        .collect()
}

/// Draws a source map, with a color for each shot. Neighbors in the stack get unlike colors.
pub fn draw_sources(sources: &[u16]) -> Vec<u8> {
    let color = |shot: u16| {
        let hue = 2.4 * f32::from(shot);
        [0.0, 2.1, 4.2].map(|phase| (150.0 + 90.0 * (hue - phase).cos()) as u8)
    };
    sources.iter().flat_map(|&shot| color(shot)).collect()
}
