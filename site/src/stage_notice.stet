// Tells the convoy that a plan has been posted or withdrawn, by whom, and why.
import icons { Icon }
import locale
import ../../src/plans { Notice, Stage }

pub view StageNotice(stage: Stage) {
  match stage {
    :open => {}
    :posted(posting) => <div class="alert success" role="status">
      <Icon name={icons.megaphone}/>
      <Wording verb="posted this plan" notice={posting.notice}/>
    </div>
    :withdrawn(notice) => <div class="alert warning" role="status">
      <Icon name={icons.undo_2}/>
      <Wording verb="withdrew the posted plan" notice={notice}>
        <p>"Until another is posted, the plan here is only a suggestion."</p>
      </Wording>
    </div>
  }
}

view Wording(verb: Str, notice: Notice, children: view()) {
  <div class="stage-notice">
    <strong>"{notice.dispatcher} {verb} on {locale.date_time(notice.at)}"</strong>
    if not notice.note.is_blank() { <p>{notice.note}</p> }
    children()
  </div>
}
