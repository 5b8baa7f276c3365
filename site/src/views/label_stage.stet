// A solo's fourth stage, which takes the Map's place until the solo is handed in.
import ./pass_log { PassLog }

pub view LabelStage() {
  <PassLog/>
}
