//! Writes a stack to try the tool on, in the folder that's named. One shot was knocked off target.

use stack_photos::{cake::Camera, ppm};
use std::{env, error::Error, fs, path::PathBuf};
use stet_focus_stack::Frame;

fn main() -> Result<(), Box<dyn Error>> {
    let folder = PathBuf::from(env::args_os().nth(1).ok_or("usage: sample_shots FOLDER")?);
    fs::create_dir_all(&folder)?;

    let frame = Frame { width: 900, height: 600 };
    let mut cameras: Vec<_> = (0..5).map(|index| Camera::in_series(index, 5)).collect();
    cameras.insert(3, Camera { shift: (0.5, -0.2), ..cameras[2] });
    for (index, camera) in cameras.iter().enumerate() {
        let file = ppm::encode(&frame, &camera.photograph(&frame));
        fs::write(folder.join(format!("shot{}.ppm", index + 1)), file)?;
    }
    Ok(())
}
