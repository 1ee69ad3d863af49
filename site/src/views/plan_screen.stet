import ./rack { Rack }
import ./steps { Steps }

pub view PlanScreen() {
  <div class="workspace">
    <Rack></Rack>
    <Steps/>
  </div>
}
