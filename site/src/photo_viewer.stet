// A dialog that shows one photo large, where it can be zoomed.
import extra/zoomable { Zoomable }
import widgets/dialog
import ./photo_queue { QueuedPhoto }

// Its children go in a row beneath the photo. If that's one of several, `on.swipe` gives the index
// of the next to show.
pub view PhotoViewer(
  label: Str,
  frame_label: Str,
  address: Url,
  alt: Str,
  index: Size = 0,
  count: Size = 1,
  children: view(),
  on.swipe: Size,
  on.close,
) {
  <dialog.Dialog class="photo-viewer" aria-label={label} on.close={on.close()}>
    <div class="photo-frame">
      <Zoomable
        label={frame_label}
        fills={true}
        index={index}
        count={count}
        on.swipe={on.swipe(value)}
      >
        <QueuedPhoto address={address} alt={alt} is_urgent={true}/>
      </Zoomable>
    </div>
    <div class="row">children()</div>
  </dialog.Dialog>
}
