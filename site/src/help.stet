import widgets/dialog

pub view Help(on.close) {
  <dialog.Dialog aria-label="About the game" on.close={on.close()}>
    <h2 tabindex="-1" autofocus>"Your best layer may be your worst neighbor"</h2>
    <p>
      "Each hen inherits a knack for laying, and a hidden influence on the hens around her. Calm hens lay more, and restless ones lay less."
    </p>
    <ol>
      <li>
        <b>"Watch a week."</b>
        " Moods spread from hen to hen, but never out of their pen. Any hen in a restless pen may ruffle, and any in a calm one may stretch, so a ruffle tells you about the pen, and not about the hen."
      </li>
      <li>
        <b>"Regroup."</b>
        " When a hen lays differently in new company, you learn about who came and went. Hens who are never parted can’t be told apart."
      </li>
      <li>
        <b>"Choose mothers."</b> " After four weeks, choose four hens to found the next families."
      </li>
      <li>
        <b>"Choose their mates."</b>
        " Every hen has a twin brother with her genes, so judge him by her row in the notebook. No mother takes a cockerel of her own color, and none serves more than two. A brood’s forecast is the average of the two figures, next to an average hen of the parents’ flock. Sisters will differ, and there’s no forecast without figures."
      </li>
      <li>
        <b>"Go to the fair."</b>
        " After four seasons, one week’s eggs decide between your flock and Mr. Tally’s. The chart shows what it takes to win a medal too. In your family tree, a dashed line runs to each brood from its father’s twin."
      </li>
    </ol>
    <p>
      "The "
      <b>"stud book"</b>
      " keeps every season’s weeks, estimates and matings. After the fair, it adds each hen’s real nature."
    </p>
    <p class="note">
      "The idea comes from William Muir’s experiments on real quail. The numbers here are made up."
    </p>
    <button class="primary" on.click={on.close()}>"Back to the pens"</button>
  </dialog.Dialog>
}
