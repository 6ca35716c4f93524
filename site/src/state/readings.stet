// What the sight lines show about the street as it is now.
import ../rules/layout { fit_of }
import ../rules/profile { Band }
import ./cursors
import ./plan

pub live band = Band { bottom: cursors.patch.bottom, top: cursors.patch.top }
pub live profiles = profile.profiles(plan.scene, plan.wall.length, @band)
pub live fit = fit_of(cursors.design, cursors.patch)
pub live score = plan.scene.score(cursors.patch, cursors.design)
