// What the sight lines show about the street as it is now.
import ../rules/profile { Band }
import ./plan

pub live band = Band { bottom: 100, top: 300 }
pub live profiles = profile.profiles(plan.scene, plan.wall.length, @band)
