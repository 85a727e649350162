import browser
import ./kitchens/plans
import ./picture/brush { canvas_height, canvas_width }
import ./picture/scenery

fn paint(canvas: HTMLCanvasElement, plan: plans.Plan) {
  pen = canvas.get_context("2d") else return
  scenery.paint(pen, plan.things, plan.nest)
}

view Page() {
  <main>
    for plan in plans.all key plan.name {
      <canvas
        width={canvas_width}
        height={canvas_height}
        style.width="32%"
        role="img"
        aria-label={plan.name}
        on.mount={paint(element, plan)}
      ></canvas>
    }
  </main>
}
