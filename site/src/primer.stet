// How to play.
import icons { Icon }
import widgets/shortcuts
import ./commands
import ./miniature { Miniature }
import ./rules/lessons { Lesson, lessons }
import ./rules/scene { sips_in_a_well }

pub view Primer() {
  <p>
    "Get beside the oasis before your canteen runs dry. Each step costs a sip, and a well gives "
    "back {sips_in_a_well} the first time you reach it. Every desert can be crossed."
  </p>
  for lesson in lessons key lesson.title { <Example lesson={lesson}/> }
  <section>
    <h3>"Your walk is kept"</h3>
    <p>
      "Steps that you take back lie ahead, and Redo retakes them, until you step another way. Each "
      "desert resumes where you left it, or at its start if you had arrived. The map marks the "
      "walks that are unfinished."
    </p>
  </section>
  <section>
    <h3>"Watch a walk, or send one"</h3>
    <p>
      "When you arrive, “Copy this walk” gives a link that shows a friend how you did it, and "
      "“Watch my best” shows your shortest. Press Play, or go through it with Undo and Redo. "
      "Watching changes nothing of yours, and “Back to my walk” ends it."
    </p>
  </section>
  <section>
    <h3>"Controls"</h3>
    <p>"Swipe, click where you want to head, or use these keys. W, A, S and D walk too."</p>
    <div class="keys"><shortcuts.Sheet commands={commands.main_keys}/></div>
  </section>
}

view Example(lesson: Lesson) {
  <section>
    <h3>{lesson.title}</h3>
    <p>{lesson.text}</p>
    <div class="example">
      <Miniature scene={lesson.before} hour={:dawn}/>
      <Icon name={icons.arrow_right}/>
      <Miniature scene={lesson.after} hour={:dawn}/>
    </div>
  </section>
}
