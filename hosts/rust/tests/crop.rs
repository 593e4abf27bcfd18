//! Runs the built tool with `--crop`.

mod breakfast;
mod tool;

use breakfast::{photograph, FRAME};
use stack_photos::{cake::Camera, merge, ppm};
use std::fs;
use stet_focus_stack::Frame;
use tool::{new_folder, run_in};

struct Run {
    printed: Result<String, String>,
    /// The picture and the map, if they were written.
    outputs: [Option<(Frame, Vec<u8>)>; 2],
}

fn run(test: &str, options: &[&str], frame: &Frame, shots: &[Vec<u8>]) -> Run {
    let folder = new_folder(test);
    let mut arguments = options.join(" ");
    for (index, shot) in shots.iter().enumerate() {
        fs::write(folder.join(format!("{index}.ppm")), ppm::encode(frame, shot)).unwrap();
        arguments += &format!(" {index}.ppm");
    }

    let printed = run_in(&folder, format!("{} -o merged.ppm sources.ppm", arguments.trim_start()));
    let read = |name| fs::read(folder.join(name)).ok().map(|file| ppm::decode(file).unwrap());
    Run { printed, outputs: ["merged.ppm", "sources.ppm"].map(read) }
}

#[test]
fn the_picture_the_map_and_the_shares_are_those_of_the_rectangle() {
    // One of these has the moved shot frame the picture, if the other doesn't.
    for (right, down) in [(10, 6), (-10, -6)] {
        let shots = [photograph(0.0, 0.0, 0.0), photograph(0.0, right.into(), down.into())];
        let merged = merge(&FRAME, &shots).unwrap();
        let is_other_ahead = (merged.alignment.reference == 0) == (right > 0);
        let (left, top) = if is_other_ahead { (0, 0) } else { (10, 6) };
        let part = || (top..top + 394).flat_map(|y| (left..left + 590).map(move |x| 600 * y + x));

        let whole = run("moved", &[], &FRAME, &shots);
        let cropped = run("moved", &["--crop"], &FRAME, &shots);
        for (whole, cropped) in whole.outputs.into_iter().zip(cropped.outputs) {
            let (frame, pixels) = whole.unwrap();
            assert_eq!(frame, FRAME);
            let wanted = part().flat_map(|at| pixels[3 * at..][..3].to_vec()).collect();
            assert!(cropped == Some((Frame { width: 590, height: 394 }, wanted)));
        }

        let count = |shot| part().filter(|&at| merged.sources[at] == shot).count();
        let [first, second] = [0, 1].map(|shot| count(shot) as f64 / (5.9 * 394.0));
        let wanted = format!(
            "0.ppm: supplied {first:.0}%\n1.ppm: supplied {second:.0}%\n\
             cropped to left {left}, top {top}, width 590, height 394\n"
        );
        assert_eq!(cropped.printed, Ok(wanted));
        assert!(!whole.printed.unwrap().contains("cropped"));
    }
}

#[test]
fn copies_of_a_shot_are_not_cut() {
    let shot = photograph(0.0, 0.0, 0.0);
    let cropped = run("copies", &["--crop"], &FRAME, &vec![shot.clone(); 3]);
    assert!(cropped.printed.unwrap().ends_with("left 0, top 0, width 600, height 400\n"));
    assert!(cropped.outputs[0] == Some((FRAME, shot)));
}

#[test]
fn shots_that_share_no_pixel_are_refused_and_nothing_is_written() {
    let frame = Frame { width: 300, height: 200 };
    let camera = |step: i16| {
        let shift = (0.12 * f32::from(step), 0.0);
        Camera { focus: 0.5, aperture: 0.0, zoom: 1.0, shift }
    };
    let shots: Vec<_> = (-7..=7).map(|step| camera(step).photograph(&frame)).collect();
    assert!(!run("apart", &[], &frame, &shots).printed.unwrap().contains("excluded"));

    let cropped = run("apart", &["--crop"], &frame, &shots);
    assert_eq!(cropped.printed.unwrap_err(), "can't crop, because the shots share no pixel\n");
    assert_eq!(cropped.outputs, [None, None]);
}

#[test]
fn the_option_is_not_a_shot() {
    assert!(run("alone", &["--crop"], &FRAME, &[]).printed.unwrap_err().starts_with("usage: "));
}

#[test]
fn the_rectangle_is_in_the_named_shot_whichever_option_comes_first() {
    let shots = [photograph(0.0, 0.0, 0.0), photograph(0.0, 10.0, 6.0)];
    for (name, corner) in [("0.ppm", "left 0, top 0"), ("1.ppm", "left 10, top 6")] {
        for options in [["--frame-like", name, "--crop"], ["--crop", "--frame-like", name]] {
            let printed = run("named", &options, &FRAME, &shots).printed.unwrap();
            let end =
                format!("%\nframed like {name}\ncropped to {corner}, width 590, height 394\n");
            assert!(printed.ends_with(&end), "{printed}");
        }
    }
}
