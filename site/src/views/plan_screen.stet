import ./rack { Rack }
import ./steps { Steps }

pub view PlanScreen() {
  <div class="workspace">
    <Rack/>
    <Steps/>
  </div>
}
