// One whole frame of either canvas.
import ../rules/grid { Spot }
import ./bench_scene { BenchScene }
import ./brush { Brush }
import ./camera { Camera, Pixel }
import ./play_scene { PlayScene }

pub type Scene = play(PlayScene) | bench(BenchScene)

// The spots that the base has room for.
pub fn Scene.spots(self) -> List<Spot> {
  match self {
    :play(scene) => scene.spots()
    :bench(scene) => scene.spots()
  }
}

pub fn Scene.draw(self, brush: Brush) {
  match self {
    :play(scene) => scene.draw(brush)
    :bench(scene) => scene.draw(brush)
  }
}

// The spot that a player means by pointing at this pixel.
pub fn Scene.spot_at(self, camera: Camera, pixel: Pixel) -> Spot? {
  match self {
    :play(scene) => scene.spot_at(camera, pixel)
    :bench(scene) => scene.spot_at(camera, pixel)
  }
}
