// How to play.
import icons { Icon }
import widgets/shortcuts
import ./commands
import ./miniature { Miniature }
import ./rules/lessons { Lesson, lessons }
import ./rules/scene { sips_in_a_well }

pub view Primer() {
  <p>
    "Get beside the oasis before your canteen runs dry. Each step costs a sip, and a well gives "
    "back {sips_in_a_well} the first time you reach it. Every desert can be crossed."
  </p>
  for lesson in lessons key lesson.title { <Example lesson={lesson}/> }
  <section>
    <h3>"Controls"</h3>
    <p>"Swipe, click where you want to head, or use these keys. W, A, S and D walk too."</p>
    <div class="keys"><shortcuts.Sheet commands={commands.main_keys}/></div>
  </section>
}

view Example(lesson: Lesson) {
  <section>
    <h3>{lesson.title}</h3>
    <p>{lesson.text}</p>
    <div class="example">
      <Miniature scene={lesson.before} hour={:dawn}/>
      <Icon name={icons.arrow_right}/>
      <Miniature scene={lesson.after} hour={:dawn}/>
    </div>
  </section>
}
