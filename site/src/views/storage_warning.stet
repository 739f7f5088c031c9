import ../state/desk
import ../state/shelf
import ../state/store

// This isn't a toast, since it has to stay single, and to go once the changes have been stored.
pub view StorageWarning() {
  if (desk.has_unsaved or shelf.has_unsaved) and not store.is_warning_dismissed {
    <p class="storage-warning on-screen" role="alert">
      <span>"Your changes couldn't be saved on this device."</span>
      <button class="small" on.click={store.dismiss_warning()}>"Dismiss"</button>
    </p>
  }
}
